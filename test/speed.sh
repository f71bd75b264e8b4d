#!/bin/sh
# Checks that resending makes a packet cost no more than a few times as much in the built program,
# $PROGRAM. It compares two runs' CPU times, so it doesn't depend on the machine's speed.
set -eu

# Runs a scenario, saves its report in FILE.report, and prints the CPU's nanoseconds for each packet.
packet_cost() {
  ("$PROGRAM" "$1" > "$1.report"; times > spent)
  seconds=$(tr ms, '  .' < spent | awk 'END { print 60 * ($1 + $3) + $2 + $4 }')
  tr -d , < "$1.report" | awk -v seconds="$seconds" '
    $2 == "kernel" { table = $1; next }
    table == "PACKETS" && NF > 0 { packets += $(NF - 5) }
    END { printf "%d\n", seconds * 1e9 / packets }'
}

# Takes a scenario's file, and the ticks in which it has about as many packets with no senders.
compare() {
  sed "/resend/d; /patience/d; s/^ticks .*/ticks $2/" "$1" > plain

  # A busy machine can slow down any one run.
  for _ in 1 2 3; do
    with=$(packet_cost "$1")
    without=$(packet_cost plain)
    if [ "$with" -le $((4 * without)) ]; then return; fi
  done

  echo "$1: a packet takes $with ns with resend, and $without ns without"
  exit 1
}

# Prints a flood that's shared among some receivers, given their number and one more line for each.
flood() {
  awk -v count="$1" -v setting="$2" 'BEGIN {
    print "ticks 10_000_000"
    for (i = 0; i < count; i++) {
      print "receiver r" i "\ncost 40\nscript receive, compute 60, reply\nresend 500\n" setting
      print "traffic every " 10 * count ".." 40 * count
    }
  }'
}

# It holds wherever the senders wait, and however their copies are dropped, heard or given up.
for count in 1 10; do
  for setting in '' 'drop oldest' helper 'queue 10_000' 'patience 10_000' 'patience 5_000_000'; do
    name="$count receivers with ${setting:-resend alone}"
    flood "$count" "$setting" > "$name"
    compare "$name" 150_000_000
  done
done

# Ten million senders end up waiting.
cat > storm <<END
ticks 250_000_000
receiver readers
  cost 40
  script receive, compute 60, reply
  traffic every 25
  resend 500
END
compare storm 4_475_000_000
grep -Eq 'lazy +10,000,000 +168,507,050 +700,906 ' storm.report
grep -Eq 'eager +10,000,000 +169,514,352 +0 ' storm.report
