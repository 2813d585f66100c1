"""How the scripts report what failed."""
import sys


def run_checks(checks):
    """Runs every check, which is a title, a function and its arguments, and lists those that fail."""
    faults = []
    for title, check, *arguments in checks:
        try:
            check(*arguments)
        except AssertionError as fault:
            faults.append(f"{title}: {fault}")
    sys.exit("\n".join(faults) or None)
