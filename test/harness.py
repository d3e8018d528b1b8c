# What the scripts share: the example's server, its times, and a way to run and time the program.
# Each script works out its own right answers.
import collections
import datetime
import json
import os
import pathlib
import resource
import subprocess
import sys
import time

EXAMPLE = pathlib.Path(__file__).resolve().parent.parent / "example"
sys.path.insert(0, str(EXAMPLE))
import observatory

# The CPU times are the program's own, so a busy machine makes little difference to them.
Run = collections.namedtuple("Run", "code stdout stderr user_seconds cpu_seconds wall_seconds")


def serve(page_size=observatory.PAGE_SIZE):
    observatory.PAGE_SIZE = page_size
    return observatory.Observatory(int(os.environ["PORT"]))


# Returns a time as the servers write it. `after` has a timedelta's arguments, such as hours=3.
def timestamp(date, **after):
    moment = datetime.datetime.fromisoformat(date) + datetime.timedelta(**after)
    return moment.strftime("%Y-%m-%dT%H:%M:%SZ")


def write_rules(rules):
    pathlib.Path("rules.json").write_text(json.dumps(rules))


# Runs the program against the server. It's killed if it uses `cpu_limit` seconds.
def run(*arguments, cpu_limit=None):
    settings = {**os.environ, "ARCHIVE_URL": os.environ["URL"], "LOG_URL": os.environ["URL"]}
    command = [os.environ["PROGRAM"], *arguments]
    if cpu_limit:
        command = ["sh", "-c", f'ulimit -t {cpu_limit}; exec "$@"', "sh", *command]

    before, began = resource.getrusage(resource.RUSAGE_CHILDREN), time.monotonic()
    result = subprocess.run(command, env=settings, capture_output=True, text=True)
    after, wall = resource.getrusage(resource.RUSAGE_CHILDREN), time.monotonic() - began
    user, system = after.ru_utime - before.ru_utime, after.ru_stime - before.ru_stime
    return Run(result.returncode, result.stdout, result.stderr, user, user + system, wall)
