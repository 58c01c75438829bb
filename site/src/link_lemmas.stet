part of link

// A link opens as the very shell that was shared.
pub proof fn opens_as_shared(shell: Shell, pattern: Pattern?) {
  claim if code_for(shell, pattern) returns code and work_in(code) returns opened {
    holds(opened, shell, pattern)
  }
}

// A link that has been cut short holds no shell, wherever it was cut.
pub proof fn is_refused_if_cut_short(shell: Shell, pattern: Pattern?, cut: Str) {
  claim if code_for(shell, pattern) returns code
      and code.starts_with(cut)
      and cut.size < code.size
      and work_in(cut) returns opened {
    opened is none
  }
}

spec fn holds(opened: Work?, shell: Shell, pattern: Pattern?) -> Bool {
  opened is some(found)
    and found.shell.panels == shell.panels
    and found.shell.seams == shell.seams
    and found.pattern == pattern
}

spec fn is_letter_or_digit(byte: u8) -> Bool { byte is '0'..='9' | 'a'..='z' | 'A'..='Z' }

spec fn has_stated_size(numbers: [Number]) -> Bool {
  numbers.size >= 3 and numbers.size == 3 + numbers[1] + 2 * numbers[2]
}

spec fn stands_for(numbers: [Number], shell: Shell, pattern: Pattern?) -> Bool {
  has_stated_size(numbers)
    and numbers[0] == (if pattern is some(it) { Int(it) + 1 } else { 0 })
    and numbers[1] == shell.panels.size
    and numbers[2] == shell.seams.size
    and (every i, panel in shell.panels { numbers[3 + i] == 4 * Int(panel.dye) + Int(panel.shape) })
    and every i, seam in shell.seams {
      numbers[3 + numbers[1] + 2 * i] == seam.first
        and numbers[4 + numbers[1] + 2 * i] == seam.second
    }
}

spec fn spells(digits: [u8], numbers: [Number]) -> Bool {
  are_read_as(digits, numbers) and every digit in digits { is_letter_or_digit(digit) }
}

spec fn are_read_as(digits: [u8], numbers: [Number]) -> Bool {
  digits.size == 2 * numbers.size and every i, number in numbers {
    digits[2 * i].to_digit(base) == number / base
      and digits[2 * i + 1].to_digit(base) == number % base
  }
}
