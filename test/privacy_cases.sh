#!/bin/sh
# src/privacy.stet lists the exports by hand, so this fails if it leaves one out. It needn't have a
# person's own account, or an export that takes `Staff`.
cd "$(dirname "$0")/../src" || exit
missing=$(
  for file in $(find . -name '*.stet' ! -name account.stet ! -name reset.stet); do
    module=$(basename "$file" .stet)
    tr '\n' ' ' < "$file" | grep -oE 'export (query|mutation) \w+\([^)]*' | grep -vw Staff |
      while IFS=' (' read -r _ _ name _; do
        grep -qF "$module.$name(" privacy.stet || echo "$module.$name"
      done
  done
)
[ -z "$missing" ] || { echo "src/privacy.stet has no case for:" $missing; exit 1; }
