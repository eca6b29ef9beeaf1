#!/bin/sh
# Fails if a `pub` function has a `proved require`. Every program that imports the package would
# have to prove its callers again, which takes 20 s in place of 0.3 s.

cd "$(dirname "$0")/.." || exit 1
awk '
  /^[a-z]/ { declaration = $0 }
  /^ +proved require/ && declaration ~ /^pub / {
    print FILENAME ": make this internal: " declaration
    failed = 1
  }
  END { exit failed }
' ./*.stet core/*.stet
