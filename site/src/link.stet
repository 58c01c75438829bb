// Writes a shell as the part of a link that follows the #, and reads it back. That's a heading, a
// run of numbers with two digits each, and a checksum. Links outlive the page that made them, so a
// change to any of this needs another heading.
import codec
import crc
import ./leather { Dye, Scrap, Shape }
import ./patterns { Pattern }
import ./shell { Seam, Shell, has_six_edges_a_panel_at_most }
import ./work { Work, is_made_of }

part link_lemmas

const heading = "shell1"
const base = 32
const checksum_size = 8

// The pattern, the number of panels and the number of seams come before the panels and the seams.
const preamble_size = 3

type Number = Int where 0 <= it < base * base

pub fn code_for(shell: Shell, pattern: Pattern?) -> Text {
  claim result.size + "#".size <= 2000
  claim every byte in result.bytes { is_letter_or_digit(byte) }

  body = digits_for(numbers_for(shell, pattern))
  heading + body + checksum(body)
}

// The work has no poses, so it's hung afresh.
pub fn work_in(code: Str) -> Work? {
  claim if result is some(found) { not found.is_pumped }

  work_from(try numbers_in(try body_of(code)))
}

// What's between the heading and the checksum, if those are right.
fn body_of(code: [u8]) -> [u8]? {
  end = code.size - checksum_size
  if end < heading.size or not code.starts_with(heading) { return none }
  body = code[heading.size..end]
  if code[end..] == checksum(body).bytes { body } else { none }
}

fn checksum(body: [u8]) -> Text { codec.hex(crc.crc32(0, body).be_bytes()) }

fn numbers_for(shell: Shell, pattern: Pattern?) -> List<Number> {
  claim stands_for(result, shell, pattern)

  proof has_six_edges_a_panel_at_most(shell)
  pattern_number = if pattern is some(it) { Int(it) + 1 } else { 0 }
  var numbers: List<Number> = [pattern_number, shell.panels.size, shell.seams.size]
  for panel in shell.panels {
    numbers.push(Int(panel.dye) * Shape.all.size + Int(panel.shape))
  }

  for seam in shell.seams { numbers.extend([seam.first, seam.second]) }
  numbers
}

fn work_from(numbers: [Number]) -> Work? {
  claim if result is not none { has_stated_size(numbers) }
  claim every shell: Shell {
    every pattern: Pattern? {
      if stands_for(numbers, shell, pattern) { holds(result, shell, pattern) }
    }
  }

  [pattern_number, panel_count, seam_count, ..] = numbers else return none
  first_seam = preamble_size + panel_count
  if numbers.size != first_seam + 2 * seam_count { return none }

  pattern = if pattern_number == 0 { none } else { some(try Pattern.all.get(pattern_number - 1)) }
  var scraps = List<Scrap>()
  for number in numbers[preamble_size..first_seam] {
    dye = try Dye.all.get(number / Shape.all.size)
    scraps.push(Scrap { shape: Shape.all[number % Shape.all.size], dye })
  }

  seams = List.filled_by(seam_count, i => Seam {
    first: numbers[first_seam + 2 * i],
    second: numbers[first_seam + 2 * i + 1],
  })

  shell = try work.sewn_again(scraps, seams)
  if shell.panels.size == panel_count { Work { shell, poses: [], pattern } } else { none }
}

fn digits_for(numbers: [Number]) -> Text {
  claim spells(result, numbers)

  var digits = ""
  for number in numbers {
    digits.push(digit_for(number / base))
    digits.push(digit_for(number % base))
  }

  digits
}

fn digit_for(value: Int) -> u8 {
  require 0 <= value < base

  if value < 10 { '0' + u8(value) } else { 'a' + u8(value - 10) }
}

fn numbers_in(digits: [u8]) -> List<Number>? {
  claim if result is some(numbers) { are_read_as(digits, numbers) }
  claim every numbers: List<Number> {
    if spells(digits, numbers) { result == numbers }
  }

  if digits.size % 2 != 0 { return none }
  var numbers = List<Number>()
  for i in 0..digits.size / 2 {
    (high, low) = (try digits[2 * i].to_digit(base), try digits[2 * i + 1].to_digit(base))
    numbers.push(Int(high) * base + low)
  }

  numbers
}
