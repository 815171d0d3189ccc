"""Opens and runs sales with the built program, $PROGRAM, for the scripts in this folder."""
import json, os, subprocess

PROGRAM = os.environ["PROGRAM"]
OPENING, STEP = 50, 5
NO_SERVICE = "http://127.0.0.1:9"


def open_sale(lots, extension_seconds, log="log"):
    """Every lot opens at OPENING, and the increment is always STEP."""
    with open("sale.json", "w") as file:
        json.dump({
            "rules": {"increments": [{"from": 0, "step": STEP}], "extension_seconds": extension_seconds},
            "lots": [{**lot, "opening": OPENING} for lot in lots],
        }, file)
    subprocess.run([PROGRAM, "open", "sale.json", log], check=True)


def json_lines(messages):
    return "".join(json.dumps(message) + "\n" for message in messages).encode()


def worker_command(*options, approval=NO_SERVICE, log="log"):
    return [PROGRAM, "run", log, "--approval", approval, *options]


def run_to_end(command, sent=b"", stdout=subprocess.PIPE):
    return subprocess.run(command, input=sent, stdout=stdout, check=True, timeout=600).stdout


def lasting(lines):
    """Leaves out the notices that a replay wouldn't print, but not `invalid`, which no script expects."""
    return [line for line in lines if json.loads(line)["type"] not in ("price", "delayed")]


def check_replay(output):
    """Checks that a finished sale replays to the same bytes, and returns those notices."""
    lines = lasting(output.splitlines(True))
    assert subprocess.check_output([PROGRAM, "replay", "log"]).splitlines(True) == lines, "the replay differs"
    return [json.loads(line) for line in lines]
