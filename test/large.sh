#!/bin/sh
# Runs large scenarios through the built program, $PROGRAM, and checks that the printed figures add up.
set -eu

# Takes a scenario's file, its ticks, and the number of requests that it sends.
check() {
  "$PROGRAM" "$1" > report
  tr -d , < report | awk -v name="$1" -v ticks="$2" -v requests="$3" '
    function expect(holds, rule) { if (!holds) { print name ": " rule ": " $0; failed = 1 } }
    $2 == "kernel" { table = $1; next }
    NF < 6 { next }
    /^[^ ]/ { receiver = $1 }
    { kernel = /^ / ? $1 : $2 }
    table == "REQUESTS" { completed[receiver, kernel] = $(NF - 4) }
    table == "PACKETS" {
      expect($(NF - 5) == $(NF - 4) + $(NF - 3) + $(NF - 2) + $(NF - 1), "a packet is missing")
      expect(kernel == "eager" || $NF == 0, "processing was wasted")
      arrived[receiver, kernel] = $(NF - 5)
      first_copies[kernel] += $(NF - 5)
    }
    table == "TICKS" {
      expect(kernel == "eager" || $(NF - 1) == $NF, "the charge is wrong")
      used[kernel] += $(NF - 1)
      charged[kernel] += $NF
    }
    table == "SENDERS" {
      expect($(NF - 7) == $(NF - 5) + $(NF - 4) + $(NF - 3), "a request is missing")
      expect(arrived[receiver, kernel] == $(NF - 7) + $(NF - 6), "a copy is missing")
      expect(completed[receiver, kernel] == $(NF - 5) + $NF, "a reply is missing")
      first_copies[kernel] -= $(NF - 6)
    }
    END {
      expect(first_copies["lazy"] == requests, "the lazy arrivals are wrong")
      expect(first_copies["eager"] == requests, "the eager arrivals are wrong")
      expect(used["lazy"] == ticks && used["eager"] == ticks, "a used tick is missing")
      expect(charged["lazy"] == ticks && charged["eager"] == ticks, "a charged tick is missing")
      exit failed
    }'
}

cat > long <<END
ticks 1_000_000_000
receiver readers
  cost 40
  script receive, compute 60, reply
  traffic every 25
receiver editors
  priority 1
  helper
  script receive, compute 400, sleep 2000, reply
  traffic every 2000
END
check long 1000000000 40500000

awk 'BEGIN {
  print "ticks 10000000"
  for (i = 0; i < 100000; i++) {
    print "receiver r" i "\npriority " i % 7 "\nhelper\nscript receive, sleep 500, reply"
    print "traffic every 1000000 from " i * 7
  }
}' > wide
check wide 10000000 1000000

awk 'BEGIN {
  print "ticks 100000000\nreceiver recorded\nqueue 1000000\nscript receive, compute 90, reply"
  for (i = 1000000; i > 0; i--) print "traffic at " i * 37
}' > recorded
check recorded 100000000 1000000

# The readers' requests are soon over. The editors' wait by the hundred thousand, and are resent.
cat > senders <<END
ticks 100_000_000
receiver readers
  cost 40
  resend 500
  patience 3_000
  script receive, compute 60, reply
  traffic every 25
receiver editors
  priority 1
  resend 5_000_000
  script receive, sleep 2000, reply
  traffic every 200
END
check senders 100000000 4500000
grep -q '^SENDERS' report

awk '{ print } /^helper/ { print "resend 20\npatience 600" }' wide > wide_senders
check wide_senders 10000000 1000000
grep -q '^SENDERS' report

# Most arrivals push a packet out of a queue of a million, often from behind a partly processed one.
cat > push_out <<END
ticks 100_000_000
receiver readers
  queue 1_000_000
  drop oldest
  cost 40
  patience 6_000_000
  script receive, compute 60, reply
  traffic every 10
END
check push_out 100000000 10000000
