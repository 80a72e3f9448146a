#!/usr/bin/env python3
"""Renames every house of the largest stock lists in the built server, and brings pinned codes back."""
import sys

sys.dont_write_bytecode = True
from client import MAX_LINES, VOCABULARY, all_pages, call, code, start, typical, upload

RENAMED = VOCABULARY | {
    "houses": [{"name": f"House {n}", "aliases": [f"Maison {n}"]} for n in range(2_000)],
    "concentrations": [{"name": "Eau de Parfum", "form": "spray", "aliases": ["EDP"]}],
}

RENAMED_BACK = VOCABULARY | {"houses": [{"name": f"Maison {n}", "aliases": [f"House {n}"]} for n in range(2_000)]}


def family_ids():
    return [line["family"] for line in all_pages("/stock", "lines")]


def main():
    server = start()
    try:
        # All but one line are set apart, and their house is renamed while they're withdrawn.
        upload(lambda n: "Maison 1 Oud EDP")
        apart = family_ids()
        upload(lambda n: "Maison 1 Oud EDP", 1, vocabulary=RENAMED)
        upload(lambda n: "House 1 Oud Eau de Parfum", vocabulary=RENAMED)
        assert family_ids() == apart and len(set(apart)) == MAX_LINES

        upload(typical)
        proposed = family_ids()
        upload(typical, vocabulary=RENAMED)
        assert family_ids() == proposed

        # Every code is pinned. All but one are withdrawn, and return as other products.
        call("POST", f"/families/{proposed[0]}/join", {"families": sorted(set(proposed))})
        assert upload(typical, vocabulary=RENAMED_BACK)["held"] == []
        upload(typical, 1)
        report = upload(lambda n: typical(n).replace("Gold", "Silver") if n else typical(n))
        assert report["held"] == report["added"] == [code(n) for n in range(1, MAX_LINES)]
    finally:
        server.kill()


main()
