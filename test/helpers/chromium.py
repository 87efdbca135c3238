"""Runs Chromium with no window, for the scripts that need a real browser."""
import os
import shutil
import subprocess
import sys
from pathlib import Path


def skip_script(reason):
    Path(os.environ["SKIP_FILE"]).write_text(reason)
    sys.exit()


def skip_if_missing():
    if not shutil.which("chromium"):
        skip_script("Chromium isn't installed")


def run(*options, timeout):
    """Returns what it prints."""
    command = ["chromium", "--headless", "--no-sandbox", "--user-data-dir=profile", *options]
    return subprocess.run(command, capture_output=True, timeout=timeout, check=True).stdout
