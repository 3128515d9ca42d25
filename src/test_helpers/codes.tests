// The codes of the clips that the tests deliver. Studios hold files with such codes, so they're
// written out here, and never worked out. Each is the English Owl's, with no delivery, unless it
// says otherwise.

pub const hello = "d42bac21880122d4"        // Hello!
pub const goodbye = "a323e483f61b1691"      // Goodbye!
pub const off_we_go = "62eb676264b95041"    // Off we go!
pub const count_to_2 = "c32894da253a6b05"   // Count to 2.
pub const say_4 = "84a12eb56b9cfffc"        // Say 4
pub const countdown = "1909119f6bf61f81"    // 3...2...1...Go!
pub const well_done = "879146657a4d9e06"    // Well done! (warm)
pub const letter_name = "e3b7e73f5933819a"  // Is it [A|name]? (the Fox, slow)

// The countdown would have this one if its last dots were decimal points, as in "3 .2 .1 Go!".
pub const misread_countdown = "382b5881db9af1a7"
