#!/usr/bin/env python3
# Runs each command of the built program on ten years of a large cooperative's book, and on a trip
# with as many people as a command line comfortably holds.
import datetime, json, os, subprocess, time

BOATS, DAYS = 30, 3000


def run(*arguments, refusal=None, warning=None):
    start = time.monotonic()
    done = subprocess.run([os.environ["PROGRAM"], *arguments], capture_output=True, text=True)
    warned = f"catchshare: warning: {warning}\n" if warning else ""
    expected = (1, f"catchshare: {refusal}\n") if refusal else (0, warned)
    assert (done.returncode, done.stderr) == expected, (arguments[:2], done.stderr)
    print(f"{' '.join(arguments[:2])}: {time.monotonic() - start:.2f} s")
    return done.stdout


def amount(printed, words):
    [line] = [line for line in printed.splitlines() if line.strip().startswith(words)]
    return int(line.split("..")[-1].strip(". F").replace(" ", ""))


def enter(boat, **action):
    global sheets
    sheets += 1
    print(json.dumps(dict(sheet=sheets, boat=f"Boat {boat}", action=action)), file=book)


agreement = dict(fuel="100%", food="100%", recovery="25%", net="1/3", engine="1 part",
                 canoe="1 part", coin=25)
crew = [dict(name=f"Fisher {n}", parts="1") for n in range(10)]
first_day = datetime.date(2010, 1, 1)
sheets = 0
with open("catch.book", "w") as book:
    for boat in range(BOATS):
        enter(boat, agreement=dict(date=str(first_day), agreement=agreement))

    # One trip in three is bad. The others are paid partly in cash, and the rest later.
    for day in range(DAYS):
        date = str(first_day + datetime.timedelta(day))
        is_bad = day % 3 == 0
        for boat in range(BOATS):
            enter(boat, trip=dict(
                date=date, crew=crew, fuel=40000, food=5000, other_costs=[],
                cash=[dict(name="Fatou", amount=10000 if is_bad else 90000)],
                credit=[] if is_bad else [dict(name="Awa", amount=60000)]))
            if not is_bad:
                enter(boat, payment=dict(date=date, buyer="Awa", amount=59000))

owed = DAYS * 2 // 3 * 1000
assert amount(run("status", "Boat 7"), "Expected from buyers") == owed
assert run("status").count("all trips together") == BOATS
assert len(run("history").splitlines()) == sheets

paid = run("pay", "Boat 7", "Awa", str(owed))
assert amount(paid, "Expected from buyers") == 0
assert run("sheet", str(sheets + 1)) == paid
spent = run("upkeep", "Boat 7", "--dry-run")
assert amount(spent, "Spent on upkeep") == amount(paid, "Remainders in the box") > 0
assert amount(run("cancel", "Boat 7", str(sheets + 1)), "Expected from buyers") == owed

run("agree", "Boat 7", "--net", "0%", "--engine", "0%", "--canoe", "0%", "--recovery", "0%")
crowd = [word for n in range(20000) for word in ("--crew", f"Hand ({n})")]
landed = run("trip", "Boat 7", *crowd, "--fuel", "0", "--food", "0",
             "--cash", f"Fatou={9 * 10**18}", "--credit", "Awa=5")
assert amount(landed, "Hand (19999), 1 part") == 9 * 10**18 // 20000
assert amount(run("write-off", "Boat 7", "Awa", "--trip", str(sheets + 4)), "No longer") == 5

# A twin is found among all of those names, and a write-off among all of those trips.
advice = "spell them the same, or tell them apart by another name"
run("trip", "Boat 7", *crowd, "--crew", "Hànd (19999)", "--fuel", "0", "--food", "0",
    refusal=f"Hànd (19999) looks like Hand (19999); {advice}")
run("agree", "Bôat 29", "--net", "0%", "--engine", "0%", "--canoe", "0%", "--recovery", "0%",
    refusal=f"Bôat 29 looks like Boat 29; {advice}")
run("write-off", "Boat 29", "Awa", "--trip", str(sheets - 1))
run("pay", "Boat 29", "Awa", "1", "--date", date,
    refusal=f"Awa's debt for sheet {sheets - 1} was written off after {date};"
            " give --trip to say which trip the payment is for")

# Every one of those hands is away, and the last has an advance.
share = 9 * 10**18 // 20000
run("advance", "Boat 7", "Hànd (19999)", "1",
    refusal=f"Hànd (19999) looks like Hand (19999); {advice}")
run("advance", "Boat 7", "Hand (19999)", str(10**17))
away = [word.replace("--crew", "--away") for word in crowd]
landed = run("trip", "Boat 7", *crowd, *away, "--fuel", "0", "--food", "0",
             "--cash", f"Fatou={10**17}")
held = 10**17 // 20000 // 2
assert landed.count("Shares of") == 20000 and amount(landed, "Held for fishers") == 10**17 - held
assert run("status", "Boat 7").count("Held for Hand") == 20000
run("hand-over", "Boat 7", "Hand (19999)", str(held))
run("repay", "Boat 7", "Hand (19999)", str(10**17 - held))
assert amount(run("account", "Boat 7", "Hand (19999)"), "Handed over") == share + held

# Awa has paid for the older trips, and the latest keep their remainders.
in_box = amount(run("status", "Boat 8"), "Remainders in the box")
spent = run("upkeep", "Boat 8")
kept = amount(spent, "Remainders in the box")
assert kept > 0 and amount(spent, "Remainders spent") == in_box - kept
run("upkeep", "Boat 8", "--date", date,
    refusal=f"there are no remainders to spend from trips up to {date};"
            f" {kept} F is kept for trips that buyers still owe for, even if written off")

# With the finest portions, 92,234 people with 1000 parts each are one too many to add up.
run("agree", "Ark", "--net", "0.1%", "--engine", "0.1%", "--canoe", "0.1%", "--recovery", "0%")
hands = [f"h{n}:1000" for n in range(92234)]
lists = [word for n in range(1, len(hands), 5000) for word in ("--crew", ",".join(hands[n:n + 5000]))]
trip = ["trip", "Ark", "--fuel", "0", "--food", "0", "--cash", f"Fatou={10**18}", *lists]
run(*trip, "--crew", hands[0], refusal="there are too many parts to add up")
assert amount(run(*trip), "h1, 1000 parts") == 997 * 10**15 // 92233

# In another book, each of one boat's fishers borrows every day, and more than his shares repay.
sheets = 0
with open("catch.book", "w") as book:
    enter(0, agreement=dict(date=str(first_day), agreement=agreement))
    for day in range(DAYS):
        date = str(first_day + datetime.timedelta(day))
        for hand in crew:
            enter(0, advance=dict(date=date, fisher=hand["name"], amount=10000))
        enter(0, trip=dict(date=date, crew=crew, fuel=0, food=0, other_costs=[], away=["Fisher 3"],
                           cash=[dict(name="Fatou", amount=18000)],
                           credit=[dict(name="Awa", amount=18000)]))

# Each share is 1 000 F, on the day and late, and half of it repays advances.
assert amount(run("pay", "Boat 0", "Awa", str(DAYS * 18000)), "Repaid to the owner") == DAYS * 5000
handed = run("hand-over", "Boat 0", "Fisher 3", str(DAYS * 500))
assert amount(handed, "Fisher 3 has to repay") == DAYS * 9000
run("repay", "Boat 0", "Fisher 3", str(DAYS * 9000))
assert amount(run("account", "Boat 0", "Fisher 3"), "Still to repay") == 0
assert amount(run("status"), "Advances to be repaid") == 9 * DAYS * 9000

# In a third book, every boat spends each day's remainder of 7 F, but for the last day's.
sheets = 0
with open("catch.book", "w") as book:
    for boat in range(BOATS):
        enter(boat, agreement=dict(date=str(first_day), agreement=agreement))
    for day in range(DAYS):
        date = str(first_day + datetime.timedelta(day))
        for boat in range(BOATS):
            enter(boat, trip=dict(date=date, crew=crew, fuel=0, food=0, other_costs=[], credit=[],
                                  cash=[dict(name="Fatou", amount=18007)]))
            if day < DAYS - 1:
                enter(boat, upkeep=dict(date=date))

spent = run("upkeep", "Boat 7")
assert amount(spent, "Remainders spent") == 7 and amount(spent, "Spent on upkeep") == DAYS * 7
assert run("sheet", str(sheets + 1)) == spent
assert amount(run("cancel", "Boat 7", str(sheets + 1)), "Remainders in the box") == 7
assert run("status").count("Spent on upkeep") == BOATS
assert run("history").count("upkeep of") == BOATS * (DAYS - 1) + 1

# In a fourth book, one boat has a new agreement every day, and a trip whose debt is written off,
# but for the last day's. The debts come to nearly the most that a boat can add up.
sheets, debt = 0, 3 * 10**15
with open("catch.book", "w") as book:
    for day in range(DAYS):
        date = str(first_day + datetime.timedelta(day))
        enter(0, agreement=dict(date=date, agreement=dict(agreement, advances="10%")))
        enter(0, trip=dict(date=date, crew=crew, fuel=0, food=0, other_costs=[], cash=[],
                           credit=[dict(name="Awa", amount=debt)]))
        if day < DAYS - 1:
            enter(0, write_off=dict(date=date, buyer="Awa", trip=sheets))
    enter(0, advance=dict(date=date, fisher="Fisher 3", amount=5000))
    enter(0, repayment=dict(date=date, fisher="Fisher 3", amount=5000))

assert "The 5 000 F has to go back to Fisher 3.\n" in run("cancel", "Boat 0", str(sheets))
run("pay", "Boat 0", "Awa", str(debt),
    warning="Awa still owes 8 997 000 000 000 000 000 F that was written off;"
            " paying a written-off debt needs --trip")
agree = ["agree", "Boat 0", "--net", "0%", "--engine", "0%", "--canoe", "0%", "--recovery", "0%",
         "--date", str(first_day)]
run(*agree, refusal="the agreement in force on that day lets advances take at most 10%;"
                    " give --advances to keep that portion or to change it")
run(*agree, "--advances", "10%",
    warning="the agreement on sheet 4 takes over from this one on 2010-01-02;"
            " if that's a slip, enter the right agreement for that date too")
