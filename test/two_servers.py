#!/usr/bin/env python3
# Runs two copies of the built server on one database, with a mail relay. It changes the calendar
# under many payees, sends and rejects the largest batch, and retries many emails.
import collections
import concurrent.futures
import contextlib
import datetime
import http.client
import json
import os
import random
import socket
import socketserver
import subprocess
import threading
import time

PAYEES = int(os.environ.get("PAYEES", 500))
FAILED = int(os.environ.get("FAILED", 5_000))
WAITING = int(os.environ.get("WAITING", 30_000))
PORTS = [int(os.environ["PORT"]), int(os.environ["PORT"]) + 1]
PAYABLES_TOKEN = "the-payables-token-for-tests"
ADMIN = {"email": "admin@example.com", "password": "the password of admin"}
BANK = {"routing_number": "021000021", "account_number": "12345678901234567", "account_type": "savings"}
LONGEST = "é" * 200  # For a name or a reference.

# In this zone it's about noon, so the bank's day doesn't end during a run.
STARTED = datetime.datetime.now(datetime.timezone.utc)
TODAY, ZONE = STARTED.date(), f"Etc/GMT{STARTED.hour - 12:+d}"

delivered = []


class Relay(socketserver.StreamRequestHandler):
    def handle(self):
        self.wfile.write(b"220 relay\r\n")
        for line in self.rfile:
            if line.startswith(b"RCPT"):
                recipient = line.decode().split("<")[1].split(">")[0]
            elif line.startswith(b"DATA"):
                self.wfile.write(b"354 go on\r\n")
                if b".\r\n" not in self.rfile:
                    return
                delivered.append(recipient)
            elif line.startswith(b"QUIT"):
                return
            self.wfile.write(b"250 ok\r\n")


class RelayServer(socketserver.ThreadingTCPServer):
    daemon_threads = True
    request_queue_size = 128


def wait_until(condition, what, seconds=60):
    deadline = time.monotonic() + seconds
    while not condition():
        assert time.monotonic() < deadline, f"gave up waiting for {what}"
        time.sleep(0.1)


def is_listening(port):
    with socket.socket() as probe:
        return probe.connect_ex(("127.0.0.1", port)) == 0


def call(method, path, body=None, token=None, copy=0):
    """Returns the body of a reply, which has to be a success, as JSON or as text."""
    headers = {"Content-Type": "application/json"}
    if token:
        headers["Authorization"] = f"Bearer {token}"
    connection = http.client.HTTPConnection("127.0.0.1", PORTS[copy % 2], timeout=120)
    connection.request(method, path, None if body is None else json.dumps(body), headers)
    response = connection.getresponse()
    text = response.read()
    connection.close()
    assert response.status < 300, (method, path, response.status, text)
    is_json = response.getheader("Content-Type", "").startswith("application/json")
    return json.loads(text) if is_json else text.decode()


def pay(payee):
    payment = {"payee_id": payee, "amount_cents": 2**63 - 1, "reference": LONGEST}
    return call("POST", "/payments", payment, PAYABLES_TOKEN, copy=payee)


def sql(statement):
    command = ["psql", "-XqAt", "-c", statement, os.environ["DATABASE_URL"]]
    return subprocess.run(command, check=True, stdout=subprocess.PIPE, text=True).stdout.split()


def sql_without_rules(statement):
    """Goes around the payee table's triggers, which only let in a payee that's untested and dated today."""
    return sql(f"alter table payee disable trigger user; {statement}; alter table payee enable trigger user")


def add_payee(token, name, email, copy=0):
    return call("POST", "/payees", {"name": name, "email": email, "bank": BANK}, token, copy)["id"]


def send_test(token, payee, sent_on, copy=0):
    return call("PUT", f"/payees/{payee}/test-entry", {"details_version": 1, "sent_on": str(sent_on)}, token, copy)


def backdate(first, last, day):
    """Has the details of this range of payees entered on an earlier day, since the real clock can't be set back."""
    sql_without_rules(f"update payee set changed_on = '{day}' where id between {first} and {last}")


def copy_payee(payee, count):
    """Returns the ids of copies in the same state, whose addresses start with 1., 2. and so on.

    This is much faster than adding them by the route.
    """
    columns = """name, added_by, routing_number, account_number, account_type, changed_on,
        state, state_changes, sent_on, banking_days, last_banking_day, due_at"""
    return [int(id) for id in sql_without_rules(f"""
        insert into payee (email, {columns})
          select n || '.' || email, {columns} from payee, generate_series(1, {count}) n
          where id = {payee} order by n returning id""")]


@contextlib.contextmanager
def meanwhile(step):
    """Repeats a step ten times a second, until the block ends."""
    is_over = threading.Event()

    def repeat():
        while not is_over.wait(0.1):
            step()

    with concurrent.futures.ThreadPoolExecutor(1) as pool:
        repeating = pool.submit(repeat)
        try:
            yield
        finally:
            is_over.set()
        repeating.result()


def many_go_live(token):
    """One change to the calendar makes many payees live, and each is emailed exactly once.

    It counts every payee and email, so it needs an empty database.
    """
    # The test entries went out on a Monday, and every day since that Wednesday has been a holiday.
    monday = TODAY - datetime.timedelta(days=TODAY.weekday() + 14)
    holidays = [monday + datetime.timedelta(days=n) for n in range(3, 28)]
    for day in holidays:
        call("PUT", f"/holidays/{day}", {"name": "Closed"}, token)

    with concurrent.futures.ThreadPoolExecutor(4) as pool:
        payees = list(pool.map(lambda n: add_payee(token, LONGEST, f"payee{n}@example.com", copy=n), range(PAYEES)))
        backdate(min(payees), max(payees), monday)
        tested = pool.map(lambda payee: send_test(token, payee, monday, copy=payee), payees)
        assert {payee["state"] for payee in tested} == {"waiting"}
    assert pay(payees[0]) == {"approved": False, "payee_state": "waiting"}

    began = time.monotonic()
    call("DELETE", f"/holidays/{holidays[0]}", token=token)
    print(f"{PAYEES} payees went live in {time.monotonic() - began:.1f} s")
    assert call("GET", "/payees?state=waiting", token=token, copy=1)["items"] == []
    assert pay(payees[-1]) == {"approved": True, "payee_state": "live", "pay_to": BANK}

    wait_until(lambda: len(delivered) >= PAYEES, "the payees' emails", seconds=60 + PAYEES / 10)
    print(f"they were all emailed within {time.monotonic() - began:.1f} s")
    call("POST", f"/payees/{payees[0]}/return", {"details_version": 1, "code": "R02"}, token)
    assert pay(payees[0]) == {"approved": False, "payee_state": "needs_details"}
    wait_until(lambda: ADMIN["email"] in delivered, "the treasurer's email")
    everyone = [ADMIN["email"]] + [f"payee{n}@example.com" for n in range(PAYEES)]
    assert collections.Counter(delivered) == collections.Counter(everyone)


def calendar_changes_while_busy(token):
    """Whatever else is going on, a change to the calendar is saved and moves all of its waits."""

    def add_waiting():
        return send_test(token, add_payee(token, "Employee", "employee@example.com", copy=1), TODAY, copy=1)

    def last_days():
        return sql("select distinct last_banking_day from payee where state = 'waiting'")

    first = add_waiting()
    copy_payee(first["id"], WAITING - 1)
    sql("analyze payee")

    # Each kind of write to a payee. The later ones go to rows that the calendar's change also saves.
    untouched = [int(id) for id in sql("select id from payee where state = 'waiting'")]
    random.Random(1).shuffle(untouched)

    def other_work():
        add_waiting()
        call("PATCH", f"/payees/{untouched.pop()}", {"name": "Renamed"}, token)
        call("PUT", f"/payees/{untouched.pop()}/bank", {**BANK, "account_number": "1"}, token, copy=1)
        call("POST", f"/payees/{untouched.pop()}/return", {"details_version": 1, "code": "R03"}, token)
        assert pay(untouched.pop()) == {"approved": False, "payee_state": "waiting"}

    day = first["last_banking_day"]
    for method, body in [("PUT", {"name": "Closed"}), ("DELETE", None)]:
        with meanwhile(other_work):
            began = time.monotonic()
            call(method, f"/holidays/{day}", body, token)
            print(f"{method} moved {WAITING} waits in {time.monotonic() - began:.1f} s")
        [last_day] = last_days()
        assert last_day == add_waiting()["last_banking_day"]
        assert (last_day > day) == (method == "PUT")


def largest_batch(token):
    """Two requests that overlap share out 5,001 payees, and the full batch is sent and rejected while treasurers work."""

    def make(body, copy=0):
        return call("POST", "/batches", {"entry_class": "PPD", **body}, token, copy)

    def entries_of(batch):
        path = f"/batches/{batch['id']}/entries"
        page = call("GET", path, token=token)
        entries = page["items"]
        while page.get("next"):
            page = call("GET", f"{path}?after={page['next']}", token=token)
            entries += page["items"]
        return entries

    # The original goes in a batch of its own, with any payees that earlier scenes left in prenote.
    original = add_payee(token, LONGEST, "batched@example.com")
    make({})
    payees = copy_payee(original, 5001)

    def other_work():
        call("PATCH", f"/payees/{random.choice(payees)}", {"email": f"{time.time()}@example.com"}, token, copy=1)
        assert not pay(random.choice(payees))["approved"]

    with meanwhile(other_work), concurrent.futures.ThreadPoolExecutor(2) as pool:
        began = time.monotonic()
        made = pool.map(make, [{}, {"payee_ids": list(range(200_000))}], [0, 1])
        small, full = sorted(made, key=lambda batch: batch["entry_count"])
        print(f"both batches were made in {time.monotonic() - began:.1f} s")
    assert (full["entry_count"], small["entry_count"]) == (5000, 1)
    entries = entries_of(full)
    assert [entry["payee_id"] for entry in entries + entries_of(small)] == payees

    file = call("GET", f"/batches/{full['id']}/file", token=token)
    lines = file.splitlines()
    assert len(lines) == 5010 and len(file) == 5010 * 95
    assert [(int(line[39:54]), line[79:]) for line in lines[2:5002]] == [
        (entry["payee_id"], entry["trace_number"]) for entry in entries]
    assert lines[5002].startswith("8220" "005000" "0500010000")
    assert lines[5003].startswith("9000001" "000501" "00005000" "0500010000")

    with meanwhile(other_work):
        began = time.monotonic()
        sent = call("POST", f"/batches/{full['id']}/sent", {"sent_on": str(TODAY)}, token)
        print(f"the full one was marked sent in {time.monotonic() - began:.1f} s")
    assert sent["recorded_count"] == 5000
    assert {entry["outcome"] for entry in entries_of(full)} == {"recorded"}
    states = sql(f"select state from payee where id >= {payees[0]} order by id")
    assert states == ["waiting"] * 5000 + ["prenote"]
    assert call("GET", f"/batches/{full['id']}/file", token=token, copy=1) == file

    with meanwhile(other_work):
        began = time.monotonic()
        rejected = call("POST", f"/batches/{full['id']}/rejected", token=token)
        print(f"it was rejected in {time.monotonic() - began:.1f} s")
    assert rejected == {**sent, "status": "cancelled", "withdrawn_count": 5000}
    assert sql(f"select state from payee where id >= {payees[0]}") == ["prenote"] * 5001
    assert [entry["payee_id"] for entry in entries_of(make({}, copy=1))] == payees[:5000]


def many_emails_are_retried(token):
    """Two retries that overlap share out the failed emails while treasurers work, and each is sent once."""
    # Its wait was over before the first holiday that any scene adds.
    long_ago = TODAY - datetime.timedelta(days=60)
    original = add_payee(token, LONGEST, "retried@example.com")
    backdate(original, original, long_ago)
    assert send_test(token, original, long_ago)["state"] == "live"
    payees = copy_payee(original, FAILED + 2)
    sql(f"""
        insert into notice (payee_id, state_change, kind, tries, due_at, status)
          select id, state_changes, 'went_live', 1, null,
            case id when {payees[-2]} then 'unconfirmed' when {payees[-1]} then 'dropped' else 'failed' end
          from payee where id >= {payees[0]}""")

    def other_work():
        call("PATCH", f"/payees/{random.choice(payees)}", {"name": f"{time.time()}"}, token, copy=1)
        assert pay(random.choice(payees))["approved"]

    def retry(copy):
        return call("POST", "/emails/retry", token=token, copy=copy)["queued"]

    def statuses():
        return sql(f"select status from notice where payee_id >= {payees[0]} order by payee_id")

    with meanwhile(other_work), concurrent.futures.ThreadPoolExecutor(2) as pool:
        began = time.monotonic()
        assert sum(pool.map(retry, [0, 1])) == FAILED
        print(f"{FAILED} emails were queued again in {time.monotonic() - began:.1f} s")

    expected = ["sent"] * FAILED + ["unconfirmed", "dropped"]
    wait_until(lambda: statuses() == expected, "the retried emails", seconds=60 + FAILED / 10)
    print(f"they were all sent within {time.monotonic() - began:.1f} s")
    assert retry(0) == 0
    assert sorted(to for to in delivered if to.endswith(".retried@example.com")) == sorted(
        f"{n + 1}.retried@example.com" for n in range(FAILED))


relay = RelayServer(("127.0.0.1", 0), Relay)
threading.Thread(target=relay.serve_forever, daemon=True).start()
settings = {
    **os.environ,
    "ADMIN_EMAIL": ADMIN["email"],
    "ADMIN_PASSWORD": ADMIN["password"],
    "PAYABLES_TOKEN": PAYABLES_TOKEN,
    "SMTP": f"127.0.0.1:{relay.server_address[1]}",
    "MAIL_FROM": "accounts@example.com",
    "BANK_TIME_ZONE": ZONE,
}

# A bad ACH setting stops the start even though the other two are missing.
bad_settings = [
    ("BANKING_DAYS", "0"), ("BANK_TIME_ZONE", "Mars"), ("PAYABLES_TOKEN", "short"), ("MAIL_FROM", "me"),
    ("ADMIN_EMAIL", "a%b@example.com"), ("ADMIN_PASSWORD", "short"), ("ADMIN_PASSWORD", ""),
    ("ACH_ROUTING", "011401534"), ("ACH_ROUTING", "000000000"),
    ("ACH_COMPANY_ID", "123456789"), ("ACH_COMPANY_ID", "12345-7890"),
    ("ACH_COMPANY_NAME", "Seventeen letters"), ("ACH_COMPANY_NAME", "Zoë"), ("ACH_COMPANY_NAME", "Acme\n"),
]
for name, bad in bad_settings:
    refused = subprocess.run([os.environ["PROGRAM"]], env={**settings, name: bad}, capture_output=True, timeout=60)
    assert refused.returncode == 2 and name in refused.stderr.decode(), refused

settings.update(ACH_ROUTING="011401533", ACH_COMPANY_ID="1234567890", ACH_COMPANY_NAME="Example Corp")
with open("servers.log", "w") as log:
    servers = [subprocess.Popen([os.environ["PROGRAM"]], env={**settings, "PORT": str(port)}, stderr=log) for port in PORTS]
try:
    wait_until(lambda: all(map(is_listening, PORTS)), "the servers")
    admin = call("POST", "/login", ADMIN)["token"]
    many_go_live(admin)
    calendar_changes_while_busy(admin)
    largest_batch(admin)
    many_emails_are_retried(admin)
except BaseException:
    with open("servers.log") as log:
        print("".join(log.readlines()[-30:]))
    raise
finally:
    for server in servers:
        server.kill()
        server.wait()
