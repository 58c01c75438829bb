// Writes a shell as the part of a link that follows the #, and reads it back. That's a heading, a
// run of numbers with two digits each, and a checksum. Links outlive the page that made them, so a
// change to any of this needs another heading.
import codec
import crc
import ./leather { Dye, Scrap, Shape }
import ./patterns { Pattern }
import ./shell { Seam, Shell }
import ./work { Work }

const heading = "shell1"
const base = 32
const checksum_size = 8

// The pattern, the number of panels and the number of seams come before the panels and the seams.
const preamble_size = 3

pub fn code_for(shell: Shell, pattern: Pattern?) -> Text {
  body = digits_for(numbers_for(shell, pattern))
  heading + body + checksum(body)
}

// The work has no poses, so it's hung afresh.
pub fn work_in(code: Str) -> Work? {
  rest = try code.strip_prefix(heading)
  if rest.size < checksum_size { return none }
  (body, stated) =
    (rest.bytes[..rest.size - checksum_size], rest.bytes[rest.size - checksum_size..])
  if stated != checksum(body).bytes { return none }
  work_from(try numbers_in(body))
}

fn checksum(body: [u8]) -> Text { codec.hex(crc.crc32(0, body).be_bytes()) }

fn numbers_for(shell: Shell, pattern: Pattern?) -> List<Size> {
  pattern_number = if pattern is some(it) { Int(it) + 1 } else { 0 }
  var numbers: List<Size> = [pattern_number, shell.panels.size, shell.seams.size]
  for panel in shell.panels {
    numbers.push(Int(panel.dye) * Shape.all.size + Int(panel.shape))
  }

  for seam in shell.seams { numbers.extend([seam.first, seam.second]) }
  numbers
}

fn work_from(numbers: [Size]) -> Work? {
  [pattern_number, panel_count, seam_count, ..] = numbers else return none
  first_seam = preamble_size + panel_count
  if numbers.size != first_seam + 2 * seam_count { return none }

  pattern = if pattern_number == 0 { none } else { some(try Pattern.all.get(pattern_number - 1)) }
  var scraps = List<Scrap>()
  for number in numbers[preamble_size..first_seam] {
    dye = try Dye.all.get(number / Shape.all.size)
    scraps.push(Scrap { shape: Shape.all[number % Shape.all.size], dye })
  }

  seams = List.filled_by(seam_count, i => Seam {
    first: numbers[first_seam + 2 * i],
    second: numbers[first_seam + 2 * i + 1],
  })

  shell = try work.sewn_again(scraps, seams)
  if shell.panels.size == panel_count { Work { shell, poses: [], pattern } } else { none }
}

fn digits_for(numbers: [Size]) -> Text {
  var digits = ""
  for number in numbers {
    digits.push(digit_for(number / base))
    digits.push(digit_for(number % base))
  }

  digits
}

fn digit_for(value: Int) -> u8 {
  require 0 <= value < base

  if value < 10 { '0' + u8(value) } else { 'a' + u8(value - 10) }
}

fn numbers_in(digits: [u8]) -> List<Size>? {
  if digits.size % 2 != 0 { return none }
  var numbers = List<Size>()
  for i in 0..digits.size / 2 {
    (high, low) = (try digits[2 * i].to_digit(base), try digits[2 * i + 1].to_digit(base))
    numbers.push(Int(high) * base + low)
  }

  numbers
}
