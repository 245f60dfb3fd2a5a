const letters_and_digits = "abcdefghijklmnopqrstuvwxyzABCDEFGHIJKLMNOPQRSTUVWXYZ0123456789"

test "a name begins with an ASCII letter or digit, and may go on with -, _ or . too" {
  for byte in u8(0)..=255 {
    character = Char(byte)
    can_begin = letters_and_digits.bytes.has(byte)
    can_follow = can_begin or "-_.".bytes.has(byte)
    expect is_run_name("{character}") == can_begin and is_run_name("{character}a") == can_begin
    expect is_run_name("a{character}") == can_follow and is_run_name("a{character}a") == can_follow
  }
}

test is_work_folder {
  ".work-ep12-ef90bf5f-2779-4ea5-b1de-599a83c39bc3" => true
  "run-ef90bf5f-2779-4ea5-b1de-599a83c39bc3"        => false
  ".work-in-progress"                               => false
}
