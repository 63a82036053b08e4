"""Runs the example caller and the README's programs on a disk that fills up. hosts.sh builds
them, and passes their paths."""
import pathlib
import resource
import subprocess
import sys
import tempfile
import unittest

RECEIPT, *README = [[path] for path in sys.argv[1:]]
HOLDING = RECEIPT + ["--hold", "2"]
HEART = pathlib.Path("examples/heart.txt").read_bytes()


def run_with_room(program, stream, room):
    """Sends "stdout" or "stderr" to a file that only has room for so many bytes."""
    with tempfile.TemporaryFile() as file:
        streams = {"stdout": subprocess.PIPE, "stderr": subprocess.PIPE, stream: file}

        # Python ignores SIGXFSZ. The program does too unless it's restored, so its write just fails.
        done = subprocess.run(
            program, input=HEART, timeout=60, restore_signals=False, **streams,
            preexec_fn=lambda: resource.setrlimit(resource.RLIMIT_FSIZE, (room, room)))
        file.seek(0)
        setattr(done, stream, file.read())
    return done


def run(program):
    return subprocess.run(program, input=HEART, capture_output=True, timeout=60, check=True)


class FullDisk(unittest.TestCase):
    def test_a_lost_list_of_changes_is_a_failure_but_the_maze_is_still_finished(self):
        for program in RECEIPT, HOLDING:
            done = run_with_room(program, "stderr", 0)
            self.assertEqual((done.returncode, done.stdout), (1, run(program).stdout))

    def test_a_caller_succeeds_just_if_all_of_its_output_was_written(self):
        for program in RECEIPT, HOLDING, *README:
            whole = run(program)
            for stream, output in ("stdout", whole.stdout), ("stderr", whole.stderr):
                with self.subTest(program=program, stream=stream):
                    for room in range(len(output) + 1):
                        done = run_with_room(program, stream, room)
                        self.assertEqual(getattr(done, stream), output[:room])
                        self.assertEqual(done.returncode, 0 if room == len(output) else 1, room)


unittest.main(argv=sys.argv[:1])
