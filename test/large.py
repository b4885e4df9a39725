#!/usr/bin/env python3
"""Runs the built program on a title of 3,000 documents, and checks it against Python's fractions."""
import fcntl, json, os, pty, random, select, struct, subprocess, termios, time
from collections import defaultdict
from fractions import Fraction

PROGRAM = os.environ["PROGRAM"]
PARCELS = [f"Lot {n}" for n in range(1, 7)]
RIGHTS = ["surface", "minerals"]


def make_title(count, most_signers):
    """Returns the rows, and everyone's share of each tract after them."""
    rng = random.Random(1)
    shares = {(p, r): defaultdict(Fraction, {"Heir 0": Fraction(1)}) for p in PARCELS for r in RIGHTS}
    living = ["Heir 0"]
    rows = [dict(date="1800", kind="root", reference="Patent", giver="The State",
                 receivers="Heir 0", parcels=", ".join(PARCELS))]
    for n in range(1, count):
        giver = rng.choice(living)
        givers = [giver]
        if n < 5 or rng.random() < 0.2:
            living.remove(giver)
            receivers = [f"Heir {n}{letter}" for letter in "abc"[: rng.randint(2, 3)]]
            living += receivers
            kind, parcels, rights, share, basis = "inheritance", PARCELS, "both", Fraction(1), "own_share"
        else:
            receivers, kind, parcels = [rng.choice(living)], "deed", rng.sample(PARCELS, 2)
            rights = rng.choice(RIGHTS + ["both"])
            share, basis = rng.choice([(Fraction(1, rng.randint(2, 13)), "own_share")] * 9 + [(Fraction(1, 640), "whole")])
            if most_signers > 1 and n % 10 == 0:
                givers = rng.sample(living, min(len(living), rng.randint(2, most_signers)))

        rows.append(dict(date=str(1800 + n // 15), kind=kind, reference=f"Book {n}", giver=", ".join(givers),
                         receivers=", ".join(receivers), parcels=", ".join(parcels), rights=rights,
                         share=str(share), basis=basis))
        for (parcel, right), held in shares.items():
            if parcel in parcels and rights in (right, "both"):
                pool = sum(held[giver] for giver in givers)
                passed = min(pool, share if basis == "whole" else share * pool)
                for giver in givers if pool else []:
                    held[giver] -= passed * held[giver] / pool
                for receiver in receivers:
                    held[receiver] += passed / len(receivers)
    return rows, shares


def check_signatures(shares):
    printed = subprocess.run([PROGRAM, "farm.json", "--signatures"], check=True, capture_output=True, text=True)
    listed = {}
    for line in printed.stdout.splitlines():
        if line.startswith("  [ ] "):
            signer = line[6:]
        elif line.startswith("      ") and "a claim" not in line:
            tract, share = line.strip().split(": ")
            listed[signer, tract] = share
    assert listed == {(name, f"{parcel} {right}"): str(share)
                      for (parcel, right), held in shares.items() for name, share in held.items() if share}


def check_screens(rows, signers):
    master, slave = pty.openpty()
    fcntl.ioctl(slave, termios.TIOCSWINSZ, struct.pack("HHHH", 50, 200, 0, 0))
    child = subprocess.Popen([PROGRAM, "farm.json"], stdin=slave, stdout=slave, start_new_session=True,
                             env={**os.environ, "TERM": "xterm"})

    def press(keys, expected):
        started, seen = time.monotonic(), b""
        os.write(master, keys.encode())
        while expected.encode() not in seen:
            assert select.select([master], [], [], 30)[0], f"{keys!r} didn't show {expected!r}"
            seen += os.read(master, 1 << 16)
        print(f"{time.monotonic() - started:.2f}s {keys!r}")

    try:
        press("", "#3000 ")
        press("\x1b[A", "#2999 ")
        press("t", "Trace:")
        press("qf", "Flags")
        press("qs", "Owners who must sign")
        press("qa2020\r\rLast book\rNobody\rSomebody\rLot 1\r\rall", "Break in the chain")
        press("\r\rA note that goes on for a while\x13", "#3001 ")
        press("u", "Took back adding #3001 ")
        press("f", "Flags")  # Only changed cells are sent, so clear one notice before the next.
        press("qU", "Put back adding #3001 ")
        press(f"a2021\r\rJoint book\r{', '.join(signers)}\rBuyer\rall\r\r1/2\r\x1b[C\x13", "#3002 ")
        press("t", "Trace:")
        press("qv\x1b[F", "didn't")
        press(f"qn\x15{signers[0]}", "Rename a person")
        press("\rRenamed Heir\x13f", "Flags")
        press("qu", "Took back renaming")
        press("f", "Flags")
        press("qU", "Put back renaming")
        press("\x1b[H\x1b[Be\x151800-03", "Edit #2")
        press("\x13a1800-02\r\rEarly book\rHeir 0\rBuyer\rLot 1\r\rall", "Book 14 (#16)")
    finally:
        child.kill()
        child.wait()
    with open("farm.json") as saved:
        after = json.load(saved)["documents"]
    assert [row["reference"] for row in after[-2:]] == ["Last book", "Joint book"]
    for was, now in zip(rows, after[:-2], strict=True):
        for field in ("giver", "receivers"):
            assert now[field].split(", ") == ["Renamed Heir" if name == signers[0] else name
                                              for name in was[field].split(", ")]


for most_signers in (1, 12):
    rows, shares = make_title(3000, most_signers)
    with open("farm.json", "w") as file:
        json.dump({"documents": rows}, file)
    check_signatures(shares)
    check_screens(rows, [name for name, share in shares["Lot 1", "surface"].items() if share][-8:])
