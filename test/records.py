"""Writes and reads the records in the current folder, for the scripts beside this file."""

CONTRACTS_HEADER = "contract,feature,paper,editions,starts,ends,exclusive,limit"


def write_records(features, circulation, contracts, ending="\n"):
    """Writes each file's rows below its header. `ending` follows the last line."""
    for name, header, rows in (
        ("features.csv", "feature,kind", features),
        ("circulation.csv", "paper,county,weekday,sunday", circulation),
        ("contracts.csv", CONTRACTS_HEADER, contracts),
    ):
        with open(name, "w") as file:
            file.write("\n".join([header, *rows]) + ending)


def comics(count):
    return (f"Strip {f},comic" for f in range(count))


def contract_lines():
    with open("contracts.csv") as file:
        return file.readlines()
