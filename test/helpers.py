"""What the Python scripts share. Each starts in an empty folder, with the built muster in $PROGRAM."""
import os, pathlib, shutil, subprocess, tempfile

example = pathlib.Path(__file__).resolve().parent.parent / "example"
muster = [os.environ["PROGRAM"], "--data", "data", "--store", "store"]


def example_folder():
    """Returns a new folder with the example's files and layout."""
    folder = pathlib.Path(tempfile.mkdtemp(dir="."))
    shutil.copytree(example / "data", folder / "data")
    (folder / "store").mkdir()
    shutil.copy(example / "layout.json", folder / "store")
    return folder


def adopted_folder():
    """The same, with those files as the good copy."""
    folder = example_folder()
    subprocess.run([*muster, "adopt"], cwd=folder, check=True, capture_output=True)
    return folder
