"""Runs the built program and a C compiler, for the scripts that compare the two."""
import os
import re
import shutil
import subprocess
import sys

compiler = None


def require_compiler(*names):
    """Uses the first of these that's installed. If none is, the script is skipped."""
    global compiler
    compiler = next(filter(None, map(shutil.which, names)), None)
    if not compiler:
        with open(os.environ["SKIP_FILE"], "w") as file:
            file.write(f"there's no {' or '.join(names)}")
        sys.exit(0)


def run(command, bits, *texts):
    arguments = [os.environ["PROGRAM"], command, "--bits", str(bits), "--", *texts]
    return subprocess.run(arguments, capture_output=True, text=True)


def variable_type(bits):
    """The smallest unsigned type that holds the word."""
    return f"uint{min(width for width in [8, 16, 32, 64] if width >= bits)}_t"


def compile_c(source, *flags):
    return subprocess.run([compiler, *flags, "-xc", "-"], input=source, capture_output=True, text=True)


def lines_with_message(source, message):
    """The numbers of the lines for which the compiler has a message that starts like this."""
    messages = compile_c(source, "-fsyntax-only").stderr
    return set(map(int, re.findall(rf"^<stdin>:(\d+):\d+: {message}", messages, re.MULTILINE)))


def output_of_program(source, *flags):
    compiled = compile_c("#include <stdint.h>\n#include <stdio.h>\n" + source, "-w", *flags, "-o", "main")
    assert compiled.returncode == 0, compiled.stderr
    return subprocess.run(["./main"], check=True, capture_output=True, text=True).stdout.splitlines()


def output_of_statements(statements):
    """Runs each in a function of its own, and returns the lines that they print."""
    functions = "".join(f"void f{at}(void) {{ {statement} }}\n" for at, statement in enumerate(statements))
    calls = "".join(f"f{at}();\n" for at in range(len(statements)))
    return output_of_program(f"{functions}int main(void) {{\n{calls}}}\n")


def words_in_c(texts, bits):
    """What C gives for each text, wrapped to the word."""
    lines = output_of_statements([f'printf("%llu\\n", (unsigned long long)({text}));' for text in texts])
    return [int(line) % (1 << bits) for line in lines]


def words_unless_trapped(cases, bits):
    """Like words_in_c, for texts with their inputs x and y. Gives None where C defines no value.

    The compiler only traps what's left for run time, so the caller has to keep it from working out
    a text's operations in advance.
    """
    names = {text: f"f{at}" for at, text in enumerate(dict(cases))}
    functions = "".join(f"uint64_t {name}(T x, T y) {{ return {text}; }}\n" for text, name in names.items())
    rows = "".join(f"{{{names[text]}, {inputs['x']}ULL, {inputs['y']}ULL}},\n" for text, inputs in cases)
    source = f"""
        #include <setjmp.h>
        #include <signal.h>
        typedef {variable_type(bits)} T;
        {functions}
        struct {{ uint64_t (*f)(T, T); uint64_t x, y; }} cases[] = {{{rows}}};
        sigjmp_buf back;
        void trapped(int signal) {{ siglongjmp(back, 1); }}
        int main(void) {{
            signal(SIGILL, trapped);
            signal(SIGTRAP, trapped);
            for (volatile int at = 0; at < {len(cases)}; at++) {{
                if (sigsetjmp(back, 1)) puts("trapped");
                else printf("%llu\\n", (unsigned long long)cases[at].f(cases[at].x, cases[at].y));
            }}
        }}"""
    lines = output_of_program(source, "-fsanitize=shift,signed-integer-overflow", "-fsanitize-undefined-trap-on-error")
    return [None if line == "trapped" else int(line) % (1 << bits) for line in lines]
