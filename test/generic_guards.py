#!/usr/bin/env python3
# No guard in the code that's generic in the type of id needs the prover of claims.
#
# `must only panic explicitly` has each importer prove those guards for its own ids. A tool's
# release asks the prover of claims if it has to, but a web page's doesn't, and nor does `stet add`.
# If this names a guard, give it the fact that it lacks by a short claim or a `where`.

import re
import subprocess
import sys
from pathlib import Path

report = subprocess.run(["stet", "check", "-v"], capture_output=True, text=True, check=True)
lines = (report.stdout + report.stderr).splitlines()
left = [line for line in lines if "It's left to the prover of claims" in line]
assert left, "the private modules have such guards, so stet's wording must have changed"


def is_generic(file):
    return re.search(r"<\w+:|\bfn Viewport\.", Path(file).read_text())


sys.exit("\n".join(line for line in left if is_generic(line.split(":")[0])) or None)
