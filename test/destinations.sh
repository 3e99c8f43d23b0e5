#!/bin/sh
# Sends the output and the report to each pair of places, by each route. Wherever an option is
# given, both have to arrive whole and apart, or else the command line is wrong and nothing is done.
set -eu

echo 'feed json [number] output feed' > plain.map
echo 'feed json [number] check n in feed { require n > 0 else "free" } output feed' > checked.map
echo '[1, 0]' > feed
ln -s a link

# The places are the files a and b, a pipe and the null device.
place_of() {
  case $1 in
    /dev/stdout) place_of "$stdout" ;;
    /dev/stderr) place_of "$stderr" ;;
    /dev/fd/3) place=pipe ;;
    /dev/null) place=null ;;
    link) place=a ;;
    *) place=$1 ;;
  esac
}

fail() {
  echo "convert $mapping ${out:+--out $out} ${rejects:+--rejects $rejects} > $stdout 2> $stderr: $1" >&2
  exit 1
}

holds() { [ "$1" = null ] || [ "$(cat "$1")" = "$2" ] || fail "$1 has '$(cat "$1")', and not '$2'"; }

try() {
  place_of "${out:-$stdout}"
  output_place=$place
  place_of "${rejects:-$stderr}"
  report_place=$place
  if [ "$mapping" = checked.map ]; then
    wanted=3 output='[1]' report='{"list":"feed","item":2,"id":null,"field":null,"reasons":["free"]}'
  else
    wanted=0 output='[1,0]' report=
    [ -n "$rejects" ] || report_place=null
  fi

  # --out and --rejects can't both name even the null device.
  if [ "$output_place" = "$report_place" ]; then
    if [ "$output_place" != null ] || [ "${out:+1}${rejects:+1}" = 11 ]; then wanted=2; fi
  fi

  : > a
  : > b

  # Second names show whether a file was replaced. A run that should save gets none, since a
  # development build would remark on them on standard error.
  rm -f old_a old_b
  if [ "$wanted" = 2 ]; then
    ln a old_a
    ln b old_b
  fi

  {
    code=0
    "$PROGRAM" convert "$mapping" --compact ${out:+--out $out} ${rejects:+--rejects $rejects} \
      3>&1 > "$stdout" 2> "$stderr" || code=$?
    read -r unread || true
    echo "$code $unread" > result
  } < feed | cat > pipe
  read -r code unread < result
  [ "$code" = "$wanted" ] || fail "exit code $code, and not $wanted"

  if [ "$wanted" != 2 ]; then
    holds "$output_place" "$output"
    holds "$report_place" "$report"
    return
  fi

  [ "$unread" = '[1, 0]' ] || fail "the feed was read"
  [ a -ef old_a ] && [ b -ef old_b ] || fail "a file was replaced"
  if [ -n "$rejects" ]; then blamed=--rejects; else blamed=--out; fi
  place_of "$stderr"
  for other in a b pipe; do
    if [ "$other" = "$place" ]; then
      grep -qF -e "$blamed is" "$place" || fail "the message doesn't blame $blamed"
    else
      holds "$other" ''
    fi
  done
}

for mapping in checked.map plain.map; do
  for stdout in a /dev/fd/3 /dev/null; do
    for stderr in b a /dev/fd/3 /dev/null; do
      for out in '' a link b /dev/stdout /dev/stderr /dev/fd/3 /dev/null; do
        for rejects in '' a link b /dev/stdout /dev/stderr /dev/fd/3 /dev/null; do
          if [ -n "$out$rejects" ]; then try; fi
        done
      done
    done
  done
done

# With neither option, the shell may still join the two streams.
[ "$("$PROGRAM" convert checked.map feed --compact 2>&1 | wc -l)" -eq 2 ]

# A terminal may be shared too.
if script -qec true /dev/null < /dev/null > shown 2>&1; then
  for option in '--out /dev/stdout' '--out /dev/stderr' '--rejects /dev/stdout' '--rejects /dev/stderr'; do
    code=0
    script -qec "\"\$PROGRAM\" convert checked.map feed $option" /dev/null < /dev/null > shown || code=$?
    [ "$code" = 3 ]
    grep -qF free shown
  done
fi
