#!/bin/sh
# Runs the built program, $PROGRAM, on many recipients, on long lists and at the deepest nesting.
set -e

repeat() { awk -v text="$1" -v count="$2" 'BEGIN { while (count-- > 0) printf "%s", text }'; }

# Of 5,000 recipients, every tenth has no balance.
echo '{{name}} owes {{due}} for {{#join items}}{{title}}{{/join}}.' > letter.txt
awk 'BEGIN {
  for (n = 1; n <= 5000; n++) {
    printf "%s{\"name\": \"P%d\", \"due\": %s, ", (n == 1 ? "[" : ","), n, (n % 10 ? n : "null")
    print "\"items\": [{\"title\": \"a\"}, {\"title\": \"b\"}]}"
  }
  print "]"
}' > many.json
code=0
"$PROGRAM" letter.txt many.json many > summary || code=$?
test "$code" = 1
test "$(cat summary)" = '4,500 letters written, 500 held back.'
test "$(ls many/letters | wc -l)" -eq 4500
test "$(grep -c 'due is missing' many/report.txt)" = 500
test "$(cat many/letters/4999-p4999.txt)" = 'P4999 owes 4999 for a and b.'

# Without numbers: 1,000 accounts of their own, and 100,000 recipients who all have one account.
echo 'Dear {{id}}' > filed.txt
echo "[$(repeat '{"id": "A/1"},' 100000)$(seq 1000 | sed 's/.*/{"id": &}/' | paste -sd, -)]" > filed.json
code=0
"$PROGRAM" filed.txt filed.json filed --label id --no-numbers > summary || code=$?
test "$code" = 1
test "$(cat summary)" = '1,000 letters written, 100,000 held back.'
test "$(ls filed/letters | wc -l)" -eq 1000
test "$(cat filed/letters/77.txt)" = 'Dear 77'
test "$(grep -cx '  id gives the same file name as Recipient 1' filed/report.txt)" = 99999

# One list of 200,000 items, in each of the ways that a list can be joined.
echo "[{\"xs\": [$(repeat '0,' 199999)1]}]" > long.json
printf '{{xs}}\n{{#join xs}}{{.}}{{/join}}\n{{#join}}{{#each xs}}{{.}}\n{{/each}}{{/join}}\n' > long.txt
"$PROGRAM" long.txt long.json long
for way in 1 2 3; do echo "$(repeat '0, ' 199999)and 1"; done | cmp - long/letters/001.txt

# Sections and records that are both as deep as they may be.
echo "[$(repeat '{"a": ' 998){\"b\": 7}$(repeat '}' 998)]" > deep.json
echo "$(repeat '{{#with a}}{{#join}}' 500){{$(repeat 'a.' 498)b}}$(repeat '{{/join}}{{/with}}' 500)" > deep.txt
"$PROGRAM" deep.txt deep.json deep
test "$(cat deep/letters/001.txt)" = 7

# 20,000 conditions that none of the 5,000 recipients has, and one that only the deepest record has.
{ echo '{{#unless name}}'; seq 20000 | sed 's/.*/{{#if c&}}{{\/if}}/'; echo '{{/unless}}'; } > asks.txt
code=0
"$PROGRAM" asks.txt many.json asks > summary || code=$?
test "$code" = 1
test "$(grep -c '^No record has' summary)" = 20000
test "$(tail -n 1 summary)" = 'No record has c20000 (asks.txt, line 20001).'
echo 'A{{#if a.b}}{{/if}}' > far.txt
test "$("$PROGRAM" far.txt deep.json far)" = '1 letter written, 0 held back.'

# A value of 200,000 lines, as an item and as an else.
printf '[{"x": "%s1"}]' "$(repeat '0\\n' 199999)" > tall.json
printf '{{#join}}{{x}}{{/join}}\n{{#join}}{{else}}{{x}}{{/join}}\n' > tall.txt
"$PROGRAM" tall.txt tall.json tall
for way in 1 2; do echo "$(repeat '0 ' 199999)1"; done | cmp - tall/letters/001.txt

# 200,000 of the largest amounts, with a date each.
echo "[{\"xs\": [$(repeat '{"n": 999999999999999.99, "d": "2028-02-29"},' 200000){\"n\": \"0.005\", \"d\": \"2027-01-04\"}]}]" > owed.json
cat > owed.txt <<'END'
{{#each xs}}
{{n | money $}} {{d | date}}
{{/each}}
{{xs | count}} {{xs | total n}} {{#if xs | total n | is 199999999999999998000.01}}exactly{{/if}}
END
"$PROGRAM" owed.txt owed.json owed
test "$(grep -cxF '$999,999,999,999,999.99 February 29, 2028' owed/letters/001.txt)" = 200000
test "$(tail -n 1 owed/letters/001.txt)" = '200001 199,999,999,999,999,998,000.01 exactly'

# A misspelled total inside its own loop, which meets each of 2,000 problems 2,000 times.
echo '{{#each xs}}{{n}} of {{xs | total m}}{{/each}}' > slip.txt
echo "[{\"xs\": [$(repeat '{"n": 1},' 1999){\"n\": 1}]}]" > slip.json
code=0
"$PROGRAM" slip.txt slip.json slip > summary || code=$?
test "$code" = 1
seq 2000 | sed 's/.*/  m in item & of xs is missing (slip.txt, line 1)/' > expected
tail -n +4 slip/report.txt | cmp - expected

# A number and a limit of a million digits, and exponents of as many.
zeros=$(repeat 0 1000000)
echo "[{\"a\": 0.${zeros}2, \"b\": 0.${zeros}25e1000001, \"c\": 1e-1$zeros}]" > fine.json
echo "{{#if a | above 0.${zeros}1}}{{b | money}}{{/if}} {{#if c | above 0}}{{c | money}}{{/if}}" > fine.txt
"$PROGRAM" fine.txt fine.json fine
test "$(cat fine/letters/001.txt)" = '2.50 0.00'

# Comparisons that are as deep as sections may be.
echo "$(repeat '{{#if xs | count | above 0}}' 1000){{xs | total}}$(repeat '{{/if}}' 1000)" > nested.txt
echo '[{"xs": [1, 2]}]' > nested.json
"$PROGRAM" nested.txt nested.json nested
test "$(cat nested/letters/001.txt)" = 3.00
