// What may stand between two runs of digits in a phone number.

// Any number may have `usual` separators, but only a North American one may have `loose` ones.
pub type Separator = usual | loose

// A slash only counts after an area code, since it also parts dates, and one number from the next.
table separator_of(char: Char, follows_area_code: Bool) -> Separator? {
  ' ' or '-' or '—' or '.' or '(' or ')' | _    => :usual
  '/'                                    | true => :usual
  '\t' or '•'                            | _    => :loose
  _                                      | _    => none
}

const max_width = 4

fn width_of(char: Char) -> Int {
  if char == '—' { 3 } else { 1 }
}

// A line break is loose too. Together with the white space around it, it counts as one tab.
pub fn separator_in(gap: Str, follows_area_code: Bool) -> Separator? {
  (line, next_line) = gap.cut('\n')
  next = next_line else return separator_in_line(line, follows_area_code)
  separator_in_line("{line.trim_end()}\t{next.trim_start()}", follows_area_code)
}

fn separator_in_line(gap: Str, follows_area_code: Bool) -> Separator? {
  var separator = Separator.usual, width = 0
  for char in gap.chars {
    if (try separator_of(char, follows_area_code)) == :loose { separator = :loose }
    width += width_of(char)
    if width > max_width { return none }
  }

  separator
}
