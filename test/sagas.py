#!/usr/bin/env python3
"""Lists the lookalikes of a year whose 20,000 entries all look alike, and tries to decide it."""
from helpers.prize import add_houses, serving, timed
from helpers.workloads import enter_sagas

with serving():
    enter_sagas(2020, add_houses(100), 2, lambda _: ["Ann Lee"])
    listed = timed("GET", "/years/2020/lookalikes", within=30)["entries"]
    assert [(one["publisher_id"], one["rank"], len(one["like"])) for one in listed] == [
        (publisher, rank, 20) for publisher in range(1, 101) for rank in (1, 2)
    ]
    assert timed("POST", "/years/2020/decision", status=409, within=30)["code"] == "lookalikes"
