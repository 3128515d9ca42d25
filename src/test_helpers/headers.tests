// The headers of the sheets and the reports. They're written out apart from the program's own, so
// that a change to one of those fails a test.

pub const script = "line,character,language,delivery,text\n"
pub const cast = "character,language,actor\n"
pub const word_lists = "list,language,item,text\n"
pub const log_columns = "file,status,character,language,delivery,text"
pub const log = log_columns + "\n"

pub const map = "line,items,file,status,character,language,delivery,text\n"
pub const unused_takes = "file,reason,character,language,delivery,text\n"
pub const list = "\u{feff}" + log_columns + ",lines\n"
pub const named_list = "\u{feff}" + log_columns + ",lines,save as,why\n"
