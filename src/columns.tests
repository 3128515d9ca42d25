import ./test_helpers/headers

// Apps read these, and a run knows the last one's reports by them.
expect map_header == headers.map
expect unused_header == headers.unused_takes
expect list_header == headers.list
expect named_list_header == headers.named_list
expect unknown_header == "file\n"
