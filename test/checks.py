"""Runs the built program, $PROGRAM, on a level that has to be settled in seconds."""
import os, subprocess, sys

from levels import draw, four_ways


def timed_run(level, options):
    """Returns the finished process, and the processor's time that it took."""
    start = os.times().children_user
    command = [os.environ["PROGRAM"], *options.split()]
    run = subprocess.run(command, input=draw(level), capture_output=True, text=True)
    return run, os.times().children_user - start


def skip_unless_optimized():
    """Without --thorough, `stet test` makes a development build, which is 20 to 30 times slower.

    Only an optimized build has a .needs file beside it, so one that's slow still fails.
    """
    if "SKIP_FILE" in os.environ and not os.path.exists(os.environ["PROGRAM"] + ".needs"):
        with open(os.environ["SKIP_FILE"], "w") as reason:
            reason.write("it times the optimized build, so run it with --thorough")
        sys.exit(0)


def check(level, options, *texts):
    """The output has to be complete, have the texts, and take under 10 s."""
    run, seconds = timed_run(level, options)
    output = run.stdout + run.stderr
    faults = [f"{text!r} is missing" for text in texts if text not in output]
    if run.returncode not in (0, 1, 4) or "limit" in output or "at least" in output:
        faults.append("it isn't settled")
    if seconds >= 10:
        faults.append(f"it took {seconds:.0f} s")
    if faults:
        sys.exit(f"With '{options}', {' and '.join(faults)}:\n{draw(level)}\n{output}")


def check_four_ways(level, options, *texts):
    for turned in four_ways(level):
        check(turned, options, *texts)
