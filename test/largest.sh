#!/bin/sh
# Runs the built program at each of its limits, on circles whose answers can be worked out by hand.
set -eu

# Prints a kind that's free on Fridays: name, families, wish_percent, sit_percent, reserve, plenty.
kind() {
  printf '{"name": "%s", "families": %s, "free_evenings": ["fri"], "wish_percent": %s,
    "sit_percent": %s, "reserve": %s, "plenty": %s}' "$@"
}

run() {
  "$PROGRAM" circle.json --caps none --min-success 0 "$@" > out
}

expect_text() {
  grep -qF -- "$1" out || { echo "expected '$1', but got: $(head -40 out)"; exit 1; }
}

# The most families, with nearly the most tokens. Each sitter has room for 13 more, so each goer
# gets 13 of its 52 wishes, on average.
echo "{\"kinds\": [$(kind Goers 32767 100 0 0 1), $(kind Sitters 32767 0 100 65534 65535),
  $(kind Hermit 1 0 0 0 1)]}" > circle.json
run --grants 65522 --dues 0 --years 1 --trials 33
expect_text 'which is 25.0% of its wishes'
expect_text '141,701,480,910 granted - 0 in dues - 0 departed = 141,701,480,910 held'

# The largest dues take all of the largest grants. A sitter is full in the first week, and keeps the
# 51 tokens that it earns in the others.
run --grants 65535 --dues 65535 --years 1 --trials 1
expect_text 'a grant of 65,535 tokens, dues of 65,535 a year and no cap'
expect_text '4,294,836,225 granted - 4,293,165,108 in dues - 0 departed = 1,671,117 held'

# The most kinds.
{
  echo '{"kinds": ['
  n=1
  while [ "$n" -lt 65535 ]; do
    kind "Goer $n" 1 100 0 0 1
    echo ,
    n=$((n + 1))
  done
  kind Sitter 1 0 100 99 100
  echo ']}'
} > circle.json
run --grants 5 --dues 0 --years 1 --trials 1
grep -Eq '^Sitter +1 +0\.0 +52\.0 ' out || { echo 'the one sitter should sit every week'; exit 1; }

# The most years, the most trials, and every grant.
echo "{\"kinds\": [$(kind Goer 1 100 0 0 1), $(kind Sitter 1 0 100 65534 65535)]}" > circle.json
run --grants 26000 --dues 0 --years 1000 --trials 32
expect_text 'which is 50.0% of its wishes'
run --grants 13 --dues 0 --years 1 --trials 1000000
expect_text 'which is 25.0% of its wishes'
expect_text '26,000,000 granted - 0 in dues - 0 departed = 26,000,000 held'
run --grants 0-65535 --dues 0 --years 1 --trials 1
expect_text 'Recommended: a grant of 52 tokens, no dues and no cap.'

# Prints a kind as above, whose families each have the seventh number of tokens today.
running_kind() {
  kind "$1" "$2" "$3" "$4" "$5" "$6" | sed 's/}$//'
  printf ', "balances": [%s]}' "$(yes "$7" | head -n "$2" | paste -s -d , -)"
}

# The most families, and the largest one-offs. The top-up fills everyone, and the levy takes all.
echo "{\"kinds\": [$(running_kind Goers 32768 100 0 0 1 65535),
  $(running_kind Sitters 32767 0 100 65534 65535 0)]}" > circle.json
run --top-ups 65535 --grants 1 --dues 0 --years 1 --trials 33
expect_text 'The circle holds 2,147,450,880 tokens today, and would start with 4,294,836,225.'
expect_text '70,865,879,040 opening + 70,863,716,385 granted - 0 in dues - 0 departed'
run --levies 65535 --grants 1 --dues 0 --years 1 --trials 1
expect_text '2,147,450,880 opening + 0 granted - 2,147,450,880 in dues - 0 departed = 0 held'

# Its default one-offs. The median plenty is 1, and the average of 32,767 has a step of 1,639. So there
# are 20 levels, and each is a top-up and has a levy. Nobody leaves, so there's one grant.
run --dues 0 --years 1 --trials 1
expect_text '41 policies'
expect_text 'Recommended: no top-up or levy, no dues and no cap.'
grep -Eq '^ +-65534 +1 +0 +none ' out || { echo 'a levy should leave each goer 1 token'; exit 1; }

# Every one-off. The goer has 3 tokens, and needs 52.
echo "{\"kinds\": [$(running_kind Goer 1 100 0 0 1 3),
  $(running_kind Sitter 1 0 100 65534 65535 0)]}" > circle.json
run --top-ups 0-65535 --levies 0-65535 --grants 1 --dues 0 --years 1 --trials 1
expect_text '131,071 policies'
expect_text 'Recommended: a top-up of 49 now,'

# The most plain policies. With no top-up, the goer's 3 evenings are 5.8% of the usual pick's 52.
run --top-ups 0,49 --grants 0-65535 --dues 0 --years 1 --trials 1 --prefer-plain 95
expect_text 'Recommended: no top-up or levy, no dues and no cap.'
grep -Eq '^> +0 +0 +0 +none ' out || { echo 'a grant of 0 should win the tie'; exit 1; }
expect_text 'Without --prefer-plain, it would be a top-up of 49 now,'
