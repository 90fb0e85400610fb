#!/bin/bash
# Checks that the built server keeps a confirmed edit through a kill, that a POST from a web page
# runs no command, and that SIGTERM stops it. The test runner sets PROGRAM and PORT.
set -e
trap 'kill "$server" 2> /dev/null || true' EXIT

connect() { exec 3<> "/dev/tcp/127.0.0.1/$PORT"; }

start_server() {
  "$PROGRAM" --port "$PORT" --data data &
  server=$!
  for _ in $(seq 200); do
    if (connect) 2> /dev/null; then break; fi
    sleep 0.1
  done
  connect
}

# Sends the request $1, and exits with an error unless its reply has the line $2.
expect_line() {
  printf '%b\n' "$1" >&3
  local line reply=''
  while IFS= read -r -t 20 line <&3; do
    reply+="$line"$'\n'
    if [[ $line != ' '* ]]; then break; fi
  done
  grep -qxF -- "$2" <<< "$reply" || { echo "$1 gave: $reply"; exit 1; }
}

start_server
expect_line 'draw n\n###\n#.#\nat 0 2\nanchor top 1 -2\nsave' 'OK saved'
expect_line 'draw tilde\n.##\n#..\nhook top 1 1\nsave' 'OK saved'
expect_line 'define ñ n tilde' '  unbuilt: ñ (U+00F1): tilde leaves the cell'
expect_line 'draw tilde/flat\n###\nhook top 1 0\nsave' 'PREVIEW 1 character would change; confirm or cancel'
expect_line 'confirm' 'OK saved'

kill -9 "$server"
wait "$server" 2> /dev/null || true
start_server
expect_line 'show ñ' '  n + tilde/flat: fits'

# The server closes this connection early, so both the write and the read may fail.
connect
(printf 'POST / HTTP/1.1\r\nHost: a\r\n\r\nundefine ñ\nconfirm\n' >&3) 2> /dev/null || true
timeout 20 cat <&3 > /dev/null 2>&1 || true
connect
expect_line 'proof ñ' '  ▀▀▀'

# The largest drawing fills the largest cell. slow/largest.py tries a whole font of them.
row='################################'
expect_line 'cell 32 64' 'OK saved'
expect_line "draw block\n$(for _ in $(seq 64); do echo "$row"; done)\nsave" 'OK saved'
expect_line 'define █ block' 'OK saved'
expect_line 'show █' "  $row"
expect_line 'baseline 50' 'OK saved'
expect_line 'export bold 4x' '  COMMENT U+2588 is not thickened'
expect_line "draw wide\n$(for _ in $(seq 64); do echo "${row:1}"; done)\nsave" 'OK saved'
expect_line 'define ▉ wide' 'OK saved'
expect_line 'export bold draft 4x' '  FFFFFFFFFFFFFFFFFFFFFFFFFFFFFFF8'
expect_line 'undefine ▉' 'PREVIEW 1 character would change; confirm or cancel'
expect_line 'confirm' 'OK saved'
expect_line 'cell 32 63' '  unbuilt: █ (U+2588): block leaves the cell'

# That preview takes 999 more of the largest drawings, and then no more. All survive a kill.
one_change='PREVIEW 1 character would change; confirm or cancel'
largest=$(for _ in $(seq 64); do echo "$row"; done; printf 'anchor %064d 0 0\n' $(seq 16))
for i in $(seq 999); do expect_line "draw p$i\n$largest\nsave" "$one_change"; done
expect_line 'mark p1 at 1 1' 'ERR full: a preview can have 1000 edits; confirm or cancel first'
expect_line 'confirm' 'OK saved'

kill -9 "$server"
wait "$server" 2> /dev/null || true
start_server
expect_line 'list' '  cell 32 63'
expect_line 'part p999' "  $row"

# The largest kept pixels are pictured whole before they're lost, even in the smallest cell.
expect_line 'cell 32 64' "$one_change"
expect_line 'confirm' 'OK saved'
expect_line 'detach █' 'OK saved'
expect_line 'cell 1 1' 'PREVIEW 2 characters would change; confirm or cancel'
expect_line 'confirm' 'OK saved'
expect_line 'undefine █' "  ${row//#/X} >"

kill "$server"
wait "$server"
