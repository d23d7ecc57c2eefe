// REGISTER, WITHDRAW and QUEUE.
import tasks
import server/scenarios
import ./beaches { register_inns_and_barn, survey_north }
import ./server { restart_after, send, with_server }

with scenarios

test "a parcel gets its date when it's registered" {
  with_server(() => {
    survey_north()
    expect send("ann", "REGISTER inn north 99.7") == "OK 2027-03-31"
    expect send("ann", "REGISTER hill north -100000") == "OK never"
    expect send("ann", "REGISTER pier nroth 99.7") == "OK unsurveyed"
  })
}

test "only the officer who registered a parcel can withdraw it, even after a restart" {
  with_server(() => {
    survey_north()
    expect send("ann", "REGISTER inn north 99.7") == "OK 2027-03-31"
    restart_after(:clean)
    expect send("ann", "REGISTER inn north 99.7") == "OK 2027-03-31"
    expect send("ann", "REGISTER inn north 99") == "ERR exists"
    expect send("bob", "REGISTER inn north 99.7") == "ERR exists"
    expect send("bob", "WITHDRAW inn") == "ERR denied"
    expect send("kim", "WITHDRAW inn") == "ERR denied"
    expect send("kim", "REGISTER camp north 1") == "ERR denied"
    expect send("ann", "WITHDRAW inn") == "OK"
    expect send("ann", "WITHDRAW inn") == "ERR missing"
  })
}

test "when two officers register one parcel at once, only one gets it" {
  with_server(() => {
    replies = simulate(
      only: [],
      () => tasks.map(["ann", "bob"], name => send(name, "REGISTER inn north 1")),
    )
    expect replies.sorted() == ["ERR exists", "OK unsurveyed"]
  })
}

// ## The queue

test "an officer's queue has that officer's parcels by date, and a survey reorders it" {
  with_server(() => {
    survey_north()
    expect send("kim", "SURVEY south 2027-03-01 50") == "OK 1"
    expect send("ann", "REGISTER inn north 99.7") == "OK 2027-03-31"
    expect send("ann", "REGISTER camp north 99.9") == "OK 2027-03-11"
    expect send("ann", "REGISTER pier south 49") == "OK undetermined"
    expect send("bob", "REGISTER farm north 99.8") == "OK 2027-03-21"
    expect send("ann", "QUEUE") == "OK 2\n2027-03-11 camp\n2027-03-31 inn"

    expect send("kim", "SURVEY south 2027-02-28 50.5") == "OK 2"
    expect send("ann", "QUEUE") == "OK 3\n2027-03-03 pier\n2027-03-11 camp\n2027-03-31 inn"
    expect send("kim", "SURVEY south 2027-02-28 50.05") == "OK 2"
    expect send("ann", "WITHDRAW camp") == "OK"
    expect send("ann", "QUEUE") == "OK 2\n2027-03-21 pier\n2027-03-31 inn"
    expect send("bob", "QUEUE") == "OK 1\n2027-03-21 farm"
    expect send("kim", "QUEUE") == "ERR denied"
  })
}

test "a long queue comes in pages, and parcels that share a date are in order of name" {
  with_server(() => {
    survey_north()
    for i in reverse 100..202 {
      expect send("ann", "REGISTER lot-{i} north 99.7") == "OK 2027-03-31"
    }

    page = send("ann", "QUEUE")
    expect page.starts_with("OK 100\n2027-03-31 lot-100\n") and page.ends_with(" lot-199")
    expect send("ann", "QUEUE 2027-03-31 lot-199") == "OK 2\n2027-03-31 lot-200\n2027-03-31 lot-201"
  })
}

test "capitals matter in names, and a page can start after a parcel that doesn't exist" {
  with_server(() => {
    register_inns_and_barn()
    expect send("ann", "QUEUE") == "OK 2\n2027-12-10 Inn\n2027-12-10 inn"
    expect send("ann", "QUEUE 2027-12-10 J") == "OK 1\n2027-12-10 inn"
    expect send("ann", "QUEUE 2027-02-30 inn") == "ERR bad"
    expect send("ann", "QUEUE 2027-12-10") == "ERR unknown"
  })
}
