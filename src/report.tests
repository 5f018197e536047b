expect on_one_line("r\t<\r\nc\u{c}é") == "r <  c é"
