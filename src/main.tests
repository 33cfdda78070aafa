// These tests run the real main on a simulated machine.
import server/scenarios { CommandResult, run_command }

fn with_tool(scene: fn()) { scenarios.run(main, autostart: false, scene) }

fn assumes(bits: Int) -> Text {
  "assumes unsigned variables, and a result wrapped to {bits} bits\n"
}

fn same_at(bits: Int) -> CommandResult {
  CommandResult { stdout: "same for every {bits}-bit input\n", stderr: assumes(bits) }
}

fn refused(message: Str) -> CommandResult {
  CommandResult { exit_code: 2, stderr: "bittricks: {message}\n" }
}

fn refused_as_cast(name: Str) -> CommandResult {
  refused(
    "({name}) may be a cast, which is outside the method. "
      + "If {name} is a variable, drop the parentheses around it"
  )
}

fn refused_as_cut_short(part: Str) -> CommandResult {
  refused(
    "{part} is outside the method: it doesn't fit its type, since C works it out in 32 bits. "
      + "Write its first number with the suffix ULL"
  )
}

fn refused_as_huge(part: Str) -> CommandResult {
  refused("{part} is outside the method: it shifts down or divides a number that's too large for C")
}

fn simplified(text: Str, bits: Int) -> Text {
  run_command("simplify --bits {bits} '{text}'").stdout.trim()
}

fn advice_for(text: Str, bits: Int) -> Text {
  result = run_command("simplify --bits {bits} '{text}'")
  expect result.exit_code == 2 and result.stdout == ""
  result.stderr.trim().cut_text(". ").1 else "none"
}

// The command line.

test "the word size has to be given, and has to be 1 or more" with scenarios {
  with_tool(() => {
    result = run_command(each("compare x x", "compare --bits 0 x x", "compare --bits -8 x x"))
    expect result.exit_code == 2 and result.stdout == "" and result.stderr.contains("--bits")
  })
}

test "-h is an expression where one is expected" with scenarios {
  with_tool(() => {
    expect run_command("compare --bits 8 -h ~h") == CommandResult {
      exit_code: 1,
      stdout: "different in 8-bit words\n  h = 0\n  the first gives 0\n  the second gives 255 (0xFF)\n",
    }

    expect run_command("simplify --bits 8 -h")
      == CommandResult { stdout: "-h\n", stderr: "found nothing shorter than its 1 operator\n" }
  })
}

test "-h asks for help if there's no word size, and --help always does" with scenarios {
  with_tool(() => {
    result = run_command(each("-h", "compare -h", "--help", "simplify --bits 8 --help"))
    expect result.exit_code == 0 and result.stdout.starts_with("usage: bittricks")
  })
}

test "-h doesn't make a mistaken command line exit with 0" with scenarios {
  with_tool(() => {
    result = run_command(each("compare --bits 8 -h", "compare -h x --bits=0"))
    expect result.exit_code == 2 and result.stdout == ""
  })
}

// The help has the name of each option and command, so this will cover any that's added.
test "no variable is taken for an option or a command" with scenarios {
  sign = each("", "-")
  with_tool(() => {
    help = run_command("--help").stdout
    var names = Set<Text>()
    for word in help.split_in(ascii_set_where(byte => not byte.is_letter())) {
      if not word.is_empty() { names.add(word) }
    }

    for letter in "abcdefghijklmnopqrstuvwxyzABCDEFGHIJKLMNOPQRSTUVWXYZ".chars {
      names.add("{letter}")
    }

    expect names.has("bits") and names.has("compare")
    for name in names {
      text = "{sign}{name}"
      expect run_command("simplify --bits 8 {text}").stdout == "{text}\n"
      expect run_command("compare {text} '({text})' --bits 8") == same_at(8)
      expect run_command("--bits 8 compare '{text} + 1' {text}").exit_code == 1
    }
  })
}

// What simplify prints.

test "simplify prints a shorter equivalent" with scenarios {
  with_tool(() => {
    expect run_command("simplify --bits 32 '(src ^ dst) + 2 * (src & dst)'") == CommandResult {
      stdout: "src + dst\n",
      stderr: "4 operators down to 1, same for every 32-bit input\n" + assumes(32),
    }
  })
}

test "simplify prints the original if it finds nothing shorter" with scenarios {
  with_tool(() => {
    expect run_command("simplify --bits 32 ' b+a'")
      == CommandResult { stdout: "b+a\n", stderr: "found nothing shorter than its 1 operator\n" }
  })
}

test "simplify cancels shifts" with scenarios {
  with_tool(() => {
    expect run_command("simplify --bits 16 '(((p >> 8) & 0xFF) << 8) | (p & 0xFF)'")
      == CommandResult {
        stdout: "p\n",
        stderr: "5 operators down to 0, same for every 16-bit input\n" + assumes(16),
      }
  })
}

test "simplify multiplies where a field is repeated" with scenarios {
  with_tool(() => {
    expect run_command("simplify --bits 16 '(c & 0xFF) | ((c & 0xFF) << 8)'") == CommandResult {
      stdout: "257 * (c & 0xFF)\n",
      stderr: "4 operators down to 2, same for every 16-bit input\n" + assumes(16),
    }
  })
}

test "simplify takes / and %, and only prints them if it finds nothing shorter" with scenarios {
  with_tool(() => {
    expect run_command("simplify --bits 16 'x / 8 * 8 + x % 8'").stdout == "x\n"
    expect run_command("simplify --bits 16 'p / 4 / 8 % 64'").stdout == "(p >> 5) & 0x3F\n"
    expect run_command("simplify --bits 16 'p / 32 % 64'") == CommandResult {
      stdout: "p / 32 % 64\n",
      stderr: "found nothing shorter than its 2 operators\n",
    }
  })
}

// The printer drops suffixes and picks its own radix, so a wide number could come out narrow.
test "what simplify prints is accepted when it's given back" with scenarios {
  bits = each(32, 33, 64, 65)
  number = each("0x7FFFFFFF", "0x80000000", "0xFFFFFFFF", "0x100000000", "0xFFFFFFFF80000000")
  with_tool(() => {
    for form in ["-N", "~N", "-N * x", "-N - x", "N + N", "x & ~N", "x | ~N", "x ^ -N", "(x) - N"] {
      text = "({form.replace("N", "{number}ULL")}) + x - x"
      printed = run_command("simplify --bits {bits} '{text}'").stdout.trim()
      expect printed != text
      expect run_command("simplify --bits {bits} '{printed}'").exit_code == 0
      expect run_command("compare --bits {bits} '{printed}' '{text}'").exit_code == 0
    }
  })
}

test "a replacement doesn't overflow if mine can't" with scenarios {
  no_number_to_mend = "((x | 0u) << 15 ^ z) + ((y | 0u) << 15 ^ w)"
  with_tool(() => {
    expect simplified("20000u * x + 20000u * y", 16) == "20000u * (x + y)"
    expect simplified(no_number_to_mend, 16) == no_number_to_mend
  })
}

test "a replacement gets no suffix if it can't overflow, or if mine can too" with scenarios {
  with_tool(() => {
    expect simplified("(y << 8) + (y << 6)", 16) == "320 * y"
    expect simplified("256u * y + 64u * y", 16) == "320 * y"
    expect simplified("20000u * x + 20000u * y", 32) == "20000 * (x + y)"
    expect run_command("simplify --bits 16 '20000 * x + 20000 * y'") == CommandResult {
      stdout: "20000 * (x + y)\n",
      stderr: "3 operators down to 2, same for every 16-bit input\n" + assumes(16),
    }
  })
}

// What compare prints.

test "compare proves two versions the same" with scenarios {
  with_tool(() => {
    expect run_command("compare --bits 32 '(x ^ y) + 2 * (x & y)' 'y + x'") == same_at(32)
    expect run_command("--bits 128 compare -x ~x+1") == same_at(128)
  })
}

test "compare shows inputs that separate two versions" with scenarios {
  with_tool(() => {
    stdout = """
      different in 8-bit words
        x = 16 (0x10)
        y = 16 (0x10)
        the first gives 32 (0x20)
        the second gives 16 (0x10)

      """
    expect run_command("compare --bits 8 'x + (y & 0xF0)' 'x | (y & 0xF0)'")
      == CommandResult { exit_code: 1, stdout }
    expect run_command("compare --bits 8 1 2").stdout
      == "different in 8-bit words\n  the first gives 1\n  the second gives 2\n"
  })
}

test "separating inputs can have bits at several positions" with scenarios {
  stdout = """
    different in 16-bit words
      r = 0
      g = 1
      b = 32 (0x20)
      the first gives 32 (0x20)
      the second gives 64 (0x40)

    """
  first = "((r & 0x1F) << 11) | ((g & 0x3F) << 5) | (b & 0x3F)"
  second = "(r << 11) + ((g & 0x3F) << 5) + (b & 0x3F)"
  with_tool(() => {
    expect run_command("compare --bits 16 '{first}' '{second}'")
      == CommandResult { exit_code: 1, stdout }
  })
}

test "separating inputs can be wider than 64 bits" with scenarios {
  stdout = """
    different in 128-bit words
      x = 1267650600228229401496703205376 (0x10000000000000000000000000)
      the first gives 0
      the second gives 1267650600228229401496703205376 (0x10000000000000000000000000)

    """
  with_tool(() => {
    expect run_command("compare --bits 128 'x & ~(1ULL << 100)' x")
      == CommandResult { exit_code: 1, stdout }
  })
}

test "compare takes shifts in both directions" with scenarios {
  average = "(a & b) + (((a ^ b) & 0xFEFEFEFE) >> 1)"
  halves = "((a & 0xFEFEFEFEUL) >> 1) + ((b >> 1) & 0x7F7F7F7F) + (a & b & 0x01010101)"
  wrapping = "'(~x >> 1) + ((y << 8) >> 24)' '0x7FFFFFFF - (x >> 1) + (y >> 16 & 0xFF)'"
  swapped = "(x << 56) | ((x & 0xFF00) << 40) | ((x & 0xFF0000) << 24) | ((x & 0xFF000000) << 8) | "
    + "((x >> 8) & 0xFF000000) | ((x >> 24) & 0xFF0000) | ((x >> 40) & 0xFF00) | (x >> 56)"
  bytes = List.filled_by(8, at => "(((x << {56 - 8 * at}) >> 56) << {56 - 8 * at})").join(" + ")
  with_tool(() => {
    expect run_command("compare --bits 32 '{average}' '{halves}'") == same_at(32)
    expect run_command("compare --bits 32 {wrapping}") == same_at(32)
    expect run_command("compare --bits 64 '{swapped}' '{bytes}'") == same_at(64)
  })
}

test "compare takes / and % by a power of two" with scenarios {
  offset = "'80 * y + x / 4 + (c % 0x10 | c / 1 % 1)' '(y << 6) + (y << 4) + (x >> 2) + (c & 15)'"
  wide = "'x / 0x10000000000000000000000000 % 0b100u' 'x >> 100 & 3'"
  stdout = """
    different in 32-bit words
      a = 1
      b = 1
      the first gives 0
      the second gives 1

    """
  with_tool(() => {
    expect run_command("compare --bits 32 'p / 256 % 256' '(p >> 8) & 0xFF'") == same_at(32)
    expect run_command("compare --bits 16 {offset}") == same_at(16)
    expect run_command("compare --bits 128 {wide}") == same_at(128)
    expect run_command("compare --bits 32 'a / 2 + b / 2' '(a & b) + (a ^ b) / 2'")
      == CommandResult { exit_code: 1, stdout }
  })
}

// What both commands assume.

test "an answer says what it assumes, since it may drop a mask that my C needs" with scenarios {
  with_tool(() => {
    expect run_command("simplify --bits 24 '~p & 0xFFFFFF'") == CommandResult {
      stdout: "~p\n",
      stderr: "2 operators down to 1, same for every 24-bit input\n"
        + "assumes unsigned variables, and a result wrapped to 24 bits\n",
    }

    expect run_command("compare --bits 32 '(p >> 24) & 0xFF' 'p >> 24'")
      == CommandResult { stdout: "same for every 32-bit input\n", stderr: assumes(32) }
  })
}

// Forms that are outside the method.

test "simplify refuses what it can't handle, even if that part cancels" with scenarios {
  with_tool(() => {
    expect run_command("simplify --bits 8 'x * y - x * y'")
      == refused("x * y is outside the method: it multiplies one variable by another")
    expect run_command("simplify --bits 8 '1 + (x & x - 1)'") == refused(
      "x & (x - 1) is outside the method: it applies a bitwise operator to the result of arithmetic"
    )
    expect run_command("simplify --bits 8 'x << 8'")
      == refused("x << 8 is outside the method: it shifts by the word size or more")
    expect run_command("simplify --bits 8 'x +\n(y'") == refused(
      "in the expression, at line 2, column 3: expected an operator or a closing parenthesis"
    )
  })
}

test "compare refuses what it can't handle" with scenarios {
  with_tool(() => {
    expect run_command("compare --bits 8 x*y x*y")
      == refused("x * y is outside the method: it multiplies one variable by another")
    expect run_command("compare --bits 8 'x < 2' x")
      == refused("in the first expression, at column 3: the operator < is outside the method")
    expect run_command("compare --bits 8 a+b+c d+e")
      == refused("in the second expression, at column 3: e is one variable more than the 4 allowed")
  })
}

test "shifts that are outside the method are refused" with scenarios {
  nine = "x ^ (x >> 1) ^ (x >> 2) ^ (x >> 3) ^ (x >> 4) ^ (x >> 5) ^ (x >> 6) ^ (x >> 7) ^ y"
  with_tool(() => {
    expect run_command("compare --bits 32 '(a + b) >> 1' '(a & b) + ((a ^ b) >> 1)'") == refused(
      "(a + b) >> 1 is outside the method: it shifts the result of arithmetic to the right"
    )
    expect run_command("simplify --bits 32 '{nine.replace("(", "").replace(")", "")}'") == refused(
      "{nine} is outside the method: it has more than eight different pairs of variable and net shift"
    )
    expect run_command("simplify --bits 16 '~x >> 1'") == refused(
      "~x >> 1 is outside the method: it shifts down bits that C may keep above the word. "
        + "Add a mask, as in (~x & 0xFFFF) >> 1. That can change the result in C"
    )
  })
}

test "divisions that are outside the method are refused" with scenarios {
  fault =
    "is outside the method: it divides by a number that isn't a power of two that fits the word"
  with_tool(() => {
    expect run_command("simplify --bits 32 'r / 3 + g / 3 + b / 3'") == refused("r / 3 {fault}")
    expect run_command("compare --bits 8 'x % 256' x") == refused("x % 256 {fault}")
    expect run_command("compare --bits 8 x 'x / y'") == refused(
      "in the second expression, at column 3: a divisor has to be a power of two, written as a plain number"
    )
    expect run_command("simplify --bits 32 '2 * x / 4'")
      == refused("2 * x / 4 is outside the method: it divides the result of arithmetic")
    expect run_command("simplify --bits 16 '~x / 0x10u'") == refused(
      "~x / 0x10u is outside the method: it shifts down bits that C may keep above the word. "
        + "Add a mask, as in (~x & 0xFFFF) / 0x10u. That can change the result in C"
    )
  })
}

test "a chain that's too long is refused" with scenarios {
  chain = "x" + "+x".repeat(4096)
  command = each("simplify", "compare x")
  with_tool(() => {
    expect run_command("--bits 8 {command} {chain}")
      == refused("a chain of 4096 operators or more is too long")
  })
}

// Casts.

test "a cast to my own type is refused" with scenarios {
  with_tool(() => {
    expect run_command("simplify --bits 32 '(DWORD)-x + x'") == refused_as_cast("DWORD")
    expect run_command("compare --bits 32 '(BYTE)-x - y' '(BYTE)-y - x'") == refused_as_cast("BYTE")
    expect run_command("compare --bits 32 '((DWORD) &buf) + 15' '15 + ((DWORD)&(buf))'")
      == refused_as_cast("DWORD")
    expect run_command("compare --bits 32 x '(BYTE)+x'") == refused_as_cast("BYTE")
  })
}

test "a macro's parentheses are accepted if another use shows a variable" with scenarios {
  same = same_at(32)
  with_tool(() => {
    expect run_command("simplify --bits 32 '((x) ^ (y)) + 2 * ((x) & (y))'").stdout == "x + y\n"
    expect run_command("compare --bits 32 '(a) - (b) + ((c) & 0xFF)' 'a + ~b + 1 + ((c) & 255)'")
      == same
    expect run_command("compare --bits 32 'a - b' '(a) - (b)'") == same
  })
}

// Constants that C cuts short, and numbers that it has no type for.

test "above 32 bits, a constant that C cuts short is refused" with scenarios {
  with_tool(() => {
    expect run_command("compare --bits 64 'p & ~15u' 'p & ~15'") == refused_as_cut_short("~15u")
    expect run_command("compare --bits 64 'x & 0x80000000' 'x & (1 << 31)'")
      == refused_as_cut_short("1 << 31")
    expect run_command("simplify --bits 33 '(x & (1 << 31)) + 0'")
      == refused_as_cut_short("1 << 31")
    expect run_command("simplify --bits 128 '-0x80000000 * x'")
      == refused_as_cut_short("-0x80000000")
    expect run_command("compare --bits 64 'x * -2147483648' 'x * -0x80000000'")
      == refused_as_cut_short("-0x80000000")
  })
}

test "a constant is accepted if it fits, or if the word has 32 bits or fewer" with scenarios {
  with_tool(() => {
    wide = "'(p & ~15ULL) + (p & (1u << 31)) - 1u' '(p & ~15) + (p & 0x80000000) + -1'"
    expect run_command("compare --bits 64 {wide}") == same_at(64)
    narrow = "'(p & ~15u) + (p & (1 << 31))' '(p & ~15) + (p & 0x80000000)'"
    expect run_command("compare --bits 32 {narrow}") == same_at(32)
  })
}

test "a number that C has no type for isn't wrapped and then divided" with scenarios {
  (bits, text) = each(
    (32, "0x10000000000000000 / 256"),
    (64, "0x10000000000000000 / 256"),
    (64, "0x10000000000000000 >> 8"),
    (64, "-9223372036854775808 / 2"),
    (16, "(x | 9223372036854775808LL) % 8"),
    (128, "0x100000000000000000000000000000000 / 2"),
  )
  with_tool(() => {
    expect run_command("simplify --bits {bits} '{text}'") == refused_as_huge(text)
  })
}

test "outside >>, / and %, a number that C has no type for is wrapped" with scenarios {
  with_tool(() => {
    expect run_command("compare --bits 64 'x + 0x10000000000000000' x") == same_at(64)
  })
}

// A >>, / or % that C sees differently.

test "a division is refused where C wouldn't give the shift or the mask" with scenarios {
  with_tool(() => {
    expect run_command("compare --bits 16 '~x % 8' '~x & 7'") == refused(
      "~x % 8 is outside the method: it divides a value that's negative in C. "
        + "Add a mask, as in (~x & 0xFFFF) % 8. That can change the result in C"
    )
    expect run_command("simplify --bits 16 'x + 640 * 480 / 8'") == refused(
      "640 * 480 / 8 is outside the method: it divides a constant that's too large for the word. "
        + "Write its value in gcc, which is 38400"
    )
    expect run_command("compare --bits 32 '~x % 8' '~x & 7'") == same_at(32)
    expect run_command("compare --bits 16 '(x << 4) % 256' '16 * (x & 15)'") == same_at(16)
    expect run_command("simplify --bits 16 'x + 320 * 200 / 8'").stdout == "x + 8000\n"
  })
}

test "a constant that overflows isn't shifted down as if it were unsigned" with scenarios {
  with_tool(() => {
    expect run_command("simplify --bits 32 'p & ((0xFF << 24) >> 8)'") == refused(
      "(0xFF << 24) >> 8 is outside the method: it gives something else in gcc, where a signed "
        + "value overflows. Write its value in gcc, which is -65536"
    )
    expect advice_for("(0xFFLL << 56) >> 8", 64)
      == "Write its value in gcc, which is -281474976710656, as -281474976710656LL"
    expect advice_for("((p & 0xFFL) | (0xFF << 24)) >> 8", 32).starts_with("Add a mask")
  })
}

test "a variable's overflow is refused too, if it changes gcc's result" with scenarios {
  with_tool(() => {
    expect run_command("compare --bits 16 '(x << 15 << 1 | y) % 8' 'y & 7'") == refused(
      "(((x << 15) << 1) | y) % 8 is outside the method: it gives something else in gcc, where a "
        + "signed value overflows. Add a mask, as in ((((x << 15) << 1) | y) & 0xFFFF) % 8. "
        + "That can change the result in C"
    )
  })
}

test "an overflow that makes no difference is accepted" with scenarios {
  first = "((p & (0xFF << 24)) >> 24) + ((0xFFu << 24) >> 8)"
  with_tool(() => {
    expect run_command("compare --bits 32 '{first}' '(p >> 24) + 0xFF0000'") == same_at(32)
  })
}

// The advice that comes with such a refusal.

test "for a constant, the advice is its value in gcc, with its type" with scenarios {
  with_tool(() => {
    expect advice_for("640 * 480 / 8", 16) == "Write its value in gcc, which is 38400"
    expect advice_for("x * (65536 / 256)", 16) == "Write its value in gcc, which is 256"
    expect advice_for("-7 % 4", 64) == "Write its value in gcc, which is -3"
    expect advice_for("(-7 / 2 + 1) >> 1", 8) == "Write its value in gcc, which is -1"
    expect advice_for("~0u >> 28", 32) == "Write its value in gcc, which is 15, as 15u"
    expect advice_for("~0ULL >> 0", 64)
      == "Write its value in gcc, which is 18446744073709551615, as 18446744073709551615ULL"
    expect advice_for("(1 << 31) / 1", 32)
      == "Write its value in gcc, which is -2147483648, as (-2147483647 - 1)"
    expect advice_for(each("-7 % 4", "~0ULL >> 1"), 65) == "none"
  })
}

test "a mask is suggested with a warning, since it can break C that was right" with scenarios {
  with_tool(() => {
    expect advice_for("((c << 6) | c) >> 4", 8)
      == "Add a mask, as in (((c << 6) | c) & 0xFF) >> 4. That can change the result in C"
  })
}

test "the mask or the value that's suggested mends the refusal" with scenarios {
  bits = each(8, 31, 32, 33, 63)
  text = each(
    "(~x | 1L) >> 1",
    "~15ULL >> 2",
    "(x ^ 0L) << 4 >> 1",
    "(~x | 1L) / 2",
    "-8 / 2",
    "-7L % 4",
    "~0ULL / 2",
  )
  with_tool(() => {
    advice = advice_for(text, bits)
    mended = if text.has('x') {
      advice.cut_text("as in ").1?.cut('.').0
    } else {
      advice.cut_last(' ').1
    }

    expect run_command("simplify --bits {bits} '{mended else panic("it has advice")}'").exit_code
      == 0
  })
}

// Which of several faults is shown.

test "a number that's too large is shown before bits above the word" with scenarios {
  with_tool(() => {
    expect run_command("simplify --bits 16 '(~x >> 1) + 0x10000000000000000 / 2'")
      == refused_as_huge("0x10000000000000000 / 2")
  })
}

test "of two faults, the one that's earlier in NOTES.md's order is shown" with scenarios {
  faults: List<Text> = [
    "x * y",
    "x ^ (x >> 1) ^ (x >> 2) ^ (x >> 3) ^ (x >> 4) ^ (x >> 5) ^ (x >> 6) ^ (x >> 7) ^ y",
    "~15u",
    "0x10000000000000000 / 2",
    "~0ULL >> 1",
    "-7 % 4",
    "(0xFFLL << 56) >> 8",
  ]
  with_tool(() => {
    for index, shown in faults {
      alone = run_command("simplify --bits 64 '{shown}'")
      expect alone.stderr.starts_with("bittricks: {shown} is outside the method")
      for hidden in faults[index + 1..] {
        expect run_command("simplify --bits 64 '({shown}) + ({hidden})'") == alone
        expect run_command("simplify --bits 64 '({hidden}) + ({shown})'") == alone
      }
    }
  })
}

test "a possible cast is shown first, and then any fault of the first version" with scenarios {
  with_tool(() => {
    expect run_command("compare --bits 64 'x * y' '(T)-x'") == refused_as_cast("T")
    expect run_command("compare --bits 64 '~15u' 'x * y'") == refused_as_cut_short("~15u")
  })
}
