#!/usr/bin/env python3
"""Runs the built program, $PROGRAM, into drawn output folders on the real disk.

Whatever is in the reports' places, and wherever the inputs are, it has to write the same four
reports, let nobody new read them, and change nothing else. If a report or a draft leads to an
input, it has to change nothing at all. Usage: folders.py [FOLDERS]
"""
import os, random, stat, subprocess, sys, tempfile
from pathlib import Path

example = Path(__file__).resolve().parent.parent / "example"
reports = ["minutes.csv", "likeliest.csv", "review.csv", "means.csv"]
drafts = [f".{name}.draft" for name in reports]
private = 0o600


def make_file(path, mode=0o644, contents=b"earlier\n"):
    path.write_bytes(contents)
    path.chmod(mode)


def put_something(rng, path):
    """Fills a name in the folder, and returns the mode of the report that would replace it."""
    mode, kept = rng.choice([0o400, 0o600, 0o640, 0o644, 0o666]), f"kept-{path.name}"
    make_file(path.parent / kept, mode)
    make_file(path.parent / "private" / kept, mode)
    make_file(path.parent.parent / kept, mode)
    (path.parent / f"to-{kept}").symlink_to(kept)
    (path.parent / f"out-{kept}").symlink_to(f"../{kept}")
    beside = [kept, f"to-{kept}", path.parent / kept, f"../{path.parent.name}/{kept}"]
    no_file_beside = [
        f"private/{kept}", "private/later", "later", "private", f"{kept}/x", drafts[0],
        f"../{kept}", path.parent.parent / kept, f"out-{kept}", "../later", "..", "/dev/null",
        path.name, "x" * 300,  # These can't be followed at all.
    ]
    kind = rng.choice(["nothing", "file", "pipe", "folder", "link beside", "link", "link", "link"])
    if kind == "file":
        make_file(path, mode)
    elif kind == "pipe":
        os.mkfifo(path, mode)
    elif kind == "folder":
        path.mkdir()
    elif kind != "nothing":
        path.symlink_to(rng.choice(beside if kind == "link beside" else no_file_beside))
    return mode if kind in ["file", "link beside"] else private


def put_input(rng, out, name):
    """Copies an input into the folder or outside it, and returns a path that leads there."""
    folders = [out, out / "private", out.parent, out.parent / "elsewhere"]
    path = rng.choice(folders) / name
    make_file(path, contents=(example / name).read_bytes())
    for number in range(rng.randint(0, 2)):
        link, is_to_folder = rng.choice(folders) / f"link{number}-{name}", rng.random() < 0.5
        link_to(rng, link, path.parent if is_to_folder else path)
        path = link / path.name if is_to_folder else link
    return path


def link_to(rng, link, target):
    link.symlink_to(rng.choice([target, os.path.relpath(target, link.parent)]))


def snapshot(top):
    """The mode of everything below a folder, with a file's contents or a link's target."""
    found = {}
    for folder, subfolders, files in os.walk(top):
        for path in [Path(folder, name) for name in subfolders + files]:
            mode = path.lstat().st_mode
            if stat.S_ISLNK(mode):
                found[path] = mode, os.readlink(path)
            else:
                found[path] = mode, path.read_bytes() if stat.S_ISREG(mode) else None
    return found


def run(arguments, **options):
    return subprocess.run([os.environ["PROGRAM"], *arguments], capture_output=True, **options)


def check_folder(rng, top):
    out = top / "out"
    out.mkdir()
    (out / "private").mkdir(0o700)
    (top / "elsewhere").mkdir()
    modes = {name: put_something(rng, out / name) for name in reports}
    for name in rng.sample(drafts, rng.choice([0, 0, 1])):
        put_something(rng, out / name)
    inputs = [put_input(rng, out, name) for name in ["rules.json", "diaries.csv"]]
    in_the_way = rng.randrange(2) if rng.random() < 0.25 else None
    if in_the_way is not None:
        name = out / rng.choice(reports + drafts)
        if os.path.lexists(name):
            name.rename(top / "moved")
        link_to(rng, name, inputs[in_the_way])
        inputs[in_the_way] = rng.choice([inputs[in_the_way], name])

    expected = snapshot(top)
    here = rng.choice([top, out, top / "elsewhere"])
    arguments = [rng.choice([str(path), os.path.relpath(path, here)]) for path in [*inputs, out]]
    arguments[2] += rng.choice(["", "/", "/.", "/./", "/./.", "/private/..", "/private/../."])
    result = run(arguments, cwd=here, umask=rng.choice([0o000, 0o022, 0o077]))
    if in_the_way is None:
        assert (result.returncode, result.stderr) == (0, b""), result
        for name, draft in zip(reports, drafts):
            expected[out / name] = stat.S_IFREG | modes[name], Path("plain", name).read_bytes()
            expected.pop(out / draft, None)
    else:
        message = f"daygaps: {arguments[in_the_way]} would be replaced by the output\n"
        assert (result.returncode, result.stderr.decode()) == (2, message), result
    found = snapshot(top)
    wrong = [path for path in {*found, *expected} if found.get(path) != expected.get(path)]
    assert not wrong, wrong


run([example / "rules.json", example / "diaries.csv", "plain"], check=True)
for seed in range(int(sys.argv[1]) if len(sys.argv) > 1 else 400):
    with tempfile.TemporaryDirectory(dir=".") as top:
        try:
            check_folder(random.Random(seed), Path(top).resolve())
        except Exception:
            print(f"Folder {seed} went wrong")
            raise
