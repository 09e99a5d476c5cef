"""Builds tests/calculator/main.stet, puts questions to it, and reports the wrong answers."""
import contextlib
import subprocess
import tempfile


@contextlib.contextmanager
def built_calculator():
    with tempfile.TemporaryDirectory() as folder:
        calculator = f"{folder}/calculator"
        build = ["stet", "build", "tests/calculator/main.stet", "--dev", "-o", calculator]
        subprocess.run(build, check=True)
        yield calculator


def ask(calculator, lines):
    text = "".join("\t".join(words) + "\n" for words in lines)
    run = subprocess.run([calculator], input=text, text=True, stdout=subprocess.PIPE, check=True)
    return run.stdout.splitlines()


def report(wrong):
    """Prints the first few wrong or slow answers, and returns the script's exit code."""
    print(*wrong[:20], f"{len(wrong)} answers failed their checks.", sep="\n")
    return 1 if wrong else 0
