#!/usr/bin/env python3
# No claim is proved on a condition that an importer's proof doesn't get.
#
# `stet prove` passes here if a lemma holds "for values that code can hold". An importer has to
# prove it for a proof's own numbers and lists, which have no limit. If this names a lemma, look at
# its `every x: Int` or `every xs: List<Int>`, which only cover what code can hold.

import json
import subprocess
import sys

# Before you add to these, see that test/tools.sh passes with such a claim.
HARMLESS = {
    # These are the terms of any claim.
    "that the call returns",
    "that the call passes its `require`",
    "that the call meets its preconditions",
    "that values meet their types' claims",
    "that it has its proof-only values, which a build drops",
    "that the code in the claim doesn't run out of memory",
    # An importer proves these again, for its own type of id and its own calls.
    "these instances",
    "a sample instance",
    "where this library calls it",
    "and only with this program's own code",
}

command = ["stet", "prove", "--thorough", "--json"]
report = subprocess.run(command, stdout=subprocess.PIPE, check=True)
claims = json.loads(report.stdout)["all_claims"]
assert claims, "the report has no claims"

faults = [
    f"{claim['file']}:{claim['line']}: {claim['function']} is only proved: {condition}"
    for claim in claims
    for condition in claim["given"]
    if condition not in HARMLESS
]
sys.exit("\n".join(faults) or None)
