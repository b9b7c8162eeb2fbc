"""Runs the built program, $PROGRAM, for the scripts that try large inputs.

It has no #! line, so that `stet test --scripts` doesn't take it for one of them.
"""
import json
import os
import resource
import subprocess


def run(history, addresses, *options, max_cpu_seconds=None):
    """Returns the addresses that were kept, and the report.

    Each of the history's rows is an address and a fingerprint. The files go in the working folder.
    """
    with open("history.csv", "w") as file:
        file.write("address,fingerprint\n")
        file.writelines(f"{address},{fingerprint}\n" for address, fingerprint in history)
    with open("list.txt", "w") as file:
        file.writelines(f"{address}\n" for address in addresses)

    def set_limit():
        if max_cpu_seconds is not None:
            resource.setrlimit(resource.RLIMIT_CPU, (max_cpu_seconds, max_cpu_seconds))

    command = [os.environ["PROGRAM"], "history.csv", "list.txt", "--report", "report.json", *options]
    outcome = subprocess.run(command, check=True, stdout=subprocess.PIPE, text=True, preexec_fn=set_limit)
    with open("report.json") as file:
        return outcome.stdout.splitlines(), json.load(file)
