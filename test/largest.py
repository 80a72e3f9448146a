#!/usr/bin/env python3
"""Sends the largest stock lists through each route of the built server, and kills it on the way."""
import sys

sys.dont_write_bytecode = True
from client import MAX_LINES, VOCABULARY, all_pages, call, code, start, typical, upload

WITH_LISTS = VOCABULARY | {
    "genders": [{"name": "Men", "aliases": ["(M)", "for Him"]}, {"name": "Women", "aliases": ["(W)", "for Her"]}],
    "fragrances": [
        {
            "house": f"Maison {n // 10}",
            "name": f"Mukhallat {n // 2} Gold {['for Him', 'for Her'][n % 2]}",
            "gender": ["Men", "Women"][n % 2],
            "aliases": [f"Mukhalat {n // 2} Gold", f"مخلط {n // 2} ذهبي", f"Oud {n // 2} {'Al Oud ' * 12}"],
        }
        for n in range(10_000)
    ],
}


def commit_and_check(family_count):
    call("POST", "/catalog", {"revision": call("GET", "/families?limit=1")["revision"]}, 201)
    families = all_pages("/catalog", "families")
    assert len(families) == family_count, len(families)
    codes = [line["code"] for f in families for variant in f["variants"] for line in variant["stock"]]
    assert sorted(codes) == [code(n) for n in range(MAX_LINES)]
    return families


def marked(n):
    """Each of the 10,000 listed fragrances has a bottle and a set, under two of its aliases."""
    house, number, mark = f"Maison {n // 20}", n // 4, ["(M)", "Women"][n // 2 % 2]
    if n % 2 == 0:
        return f"{house} مخلط {number} ذهبي EDP 50ml {mark}"
    return f"{house} Oud {number} {'Al Oud ' * 12} set EDP 50ml {f'{mark} ' * 45}"


def close_in_size(n):
    """Each tenth from 1 to 1,000.9 ml has two lines, which are both oils for every other tenth."""
    kind = "EDP" if n % 4 == 3 else "oil"
    return f"Maison 1 Oud {kind} {1 + n // 20}.{n // 2 % 10}{1 + n % 2}ml"


def longest(n):
    return f"Maison 1 Oud {n} {'Al Oud ' * 60}"[:385] + " EDP 100ml set."


def main():
    server = start()
    try:
        upload(typical, MAX_LINES + 1, status=400)
        upload(lambda n: "Oud 1ml" + "+1ml" * 98, status=413)

        upload(lambda n: f"Oud {n} set tola (1 / 4) with Rose half a tola".ljust(400, ","), MAX_LINES // 2)

        # All but one line are set apart, withdrawn, and listed again.
        upload(lambda n: "Maison 1 Oud 12ml")
        apart = commit_and_check(MAX_LINES)
        upload(lambda n: "Maison 1 Oud 12ml", 1)
        assert upload(lambda n: "Maison 1 Oud 12ml")["changed"] == []
        assert all_pages("/families", "families") == apart

        upload(typical)
        commit_and_check(MAX_LINES // 5 * 2)

        upload(marked, vocabulary=WITH_LISTS)
        families = commit_and_check(MAX_LINES)
        genders = {family["id"]: family["genders"] for family in families}
        sets = [family for family in families if family["name"].endswith(" Gift Set")]
        assert len(sets) == MAX_LINES // 2 and all_pages("/stock", "lines")[3]["name"] == "Mukhallat 0 Gold for Her"
        for family in sets:
            [piece] = family["variants"][0]["choices"]["gift_set"]["contents"]
            assert family["genders"] == [piece["gender"]] == genders[piece["link"]["family"]]

        # One family has every line, and half of its variants would be alike if they were rounded.
        upload(close_in_size)
        [family] = commit_and_check(1)
        as_read = {line["code"]: line["choices"]["bottle"]["ml"] for line in all_pages("/stock", "lines")}
        shown = {variant["stock"][0]["code"]: variant["choices"]["bottle"] for variant in family["variants"]}
        for n in range(MAX_LINES):
            ml = as_read[code(n)]
            assert ml == (100 + n // 2 * 10 + 1 + n % 2) / 100
            assert shown[code(n)]["ml"] == (ml if n % 4 < 2 else round(ml, 1))
        assert family["sizes"] == [f"{ml:g} ml" for ml in sorted({bottle["ml"] for bottle in shown.values()})]

        # Each line is as long as can be, and has a family to itself.
        upload(longest)
        first, *others = [family["id"] for family in commit_and_check(MAX_LINES)]
        assert len(all_pages("/stock", "lines")) == MAX_LINES

        call("POST", f"/families/{first}/join", {"families": others})
        half = [code(n) for n in range(0, MAX_LINES, 2)]
        call("POST", f"/families/{first}/split", {"codes": half}, 201)
        call("PATCH", f"/families/{first}", {"name": "The other half"})
        upload(lambda n: longest(n).replace("Oud", "Oak"))
        catalog = commit_and_check(2)

        server.kill()
        server.wait()
        server = start()
        assert all_pages("/catalog", "families") == catalog == all_pages("/families", "families")
        server.terminate()
        assert server.wait() == 0, "the server didn't stop cleanly"
    finally:
        server.kill()


if __name__ == "__main__":
    main()
