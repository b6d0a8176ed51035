"""Writes made-up logs of an identity service: make_logs.py FOLDER [MINUTES [REQUESTS_A_MINUTE]]

current.csv   the current release
healthy.csv   a trial that's just as fast, but is sent more of the slow types
slow.csv      a trial that's faster on average, but stalls on one signature in eight
timeouts.csv  a trial in which 3% of requests time out
early.csv     a healthy trial with hardly any traffic
ramp.csv      a healthy trial whose share of traffic grows tenfold after half an hour
"""
import datetime
import pathlib
import random
import sys

MEDIAN_MS = {"certificate-status": 45, "authenticate": 160, "sign": 380}
START = datetime.datetime(2027, 1, 8, 9, 0)


def write_log(path, minutes, per_minute, mix, speed=1.0, stalls=0.0, timeouts=0.0003, ramp_at=0):
    rng = random.Random(path.name)
    with open(path, "w") as out:
        out.write("time,type,ms\n")
        for minute in range(minutes):
            load = random.Random(minute).lognormvariate(0, 0.08)  # the same for every release
            stamp = f"{START + datetime.timedelta(minutes=minute):%Y-%m-%dT%H:%M}"
            count = per_minute // 10 if minute < ramp_at else per_minute
            for number, name in enumerate(rng.choices(list(MEDIAN_MS), mix, k=count)):
                ms = MEDIAN_MS[name] * speed * load * rng.lognormvariate(0, 0.4)
                if name == "sign" and rng.random() < stalls:
                    ms += rng.uniform(300, 700)
                outcome = "timeout" if rng.random() < timeouts else f"{ms:.2f}"
                out.write(f"{stamp}:{number * 60 // count:02}+02:00,{name},{outcome}\n")


def main(folder, minutes=90, per_minute=3000):
    folder.mkdir(parents=True, exist_ok=True)
    sliver, trial_mix = per_minute // 20, [30, 48, 22]
    write_log(folder / "current.csv", minutes, per_minute, [40, 45, 15])
    write_log(folder / "healthy.csv", minutes, sliver, trial_mix)
    write_log(folder / "slow.csv", minutes, sliver, trial_mix, speed=0.92, stalls=0.125)
    write_log(folder / "timeouts.csv", minutes, sliver, trial_mix, timeouts=0.03)
    write_log(folder / "early.csv", minutes, 8, trial_mix)
    write_log(folder / "ramp.csv", minutes, sliver, trial_mix, ramp_at=30)


main(pathlib.Path(sys.argv[1]), *map(int, sys.argv[2:]))
