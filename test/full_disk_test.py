"""Runs the example caller and the two short programs on a disk that fills up."""
import resource
import tempfile
import unittest

from helpers.caller import RECEIPT, SHORT_PROGRAMS, run
from helpers.drawings import HEART

CALLERS = [RECEIPT], [RECEIPT, "--hold", "2"]


def run_with_room(program, stream, room):
    """Sends "stdout" or "stderr" to a file that only has room for so many bytes. Returns the
    status, the paper if that went elsewhere, and what's in the file."""
    with tempfile.TemporaryFile() as file:
        # Python ignores SIGXFSZ. So does the program unless it's restored, so its write just fails.
        code, paper, _ = run(
            program, input=HEART, restore_signals=False, **{stream: file},
            preexec_fn=lambda: resource.setrlimit(resource.RLIMIT_FSIZE, (room, room)))
        file.seek(0)
        return code, paper, file.read().decode()


class FullDisk(unittest.TestCase):
    def whole_output(self, program):
        code, paper, said = run(program, input=HEART)
        self.assertEqual(code, 0)
        return {"stdout": paper, "stderr": said}

    def test_a_lost_list_of_changes_is_a_failure_but_the_maze_is_still_finished(self):
        for program in CALLERS:
            self.assertEqual(
                run_with_room(program, "stderr", 0), (1, self.whole_output(program)["stdout"], ""))

    def test_a_caller_succeeds_just_if_all_of_its_output_was_written(self):
        for program in *CALLERS, *([path] for path in SHORT_PROGRAMS):
            for stream, output in self.whole_output(program).items():
                with self.subTest(program=program, stream=stream):
                    for room in range(len(output) + 1):
                        code, _, written = run_with_room(program, stream, room)
                        self.assertEqual(written, output[:room])
                        self.assertEqual(code, 0 if room == len(output) else 1, room)
