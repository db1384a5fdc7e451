#!/bin/sh
# Checks that an importer's claim can rest on the map's, which proves those again under stricter
# rules. That takes minutes, so run it from the project's top after you change a lemma.
set -eu

package=$PWD
work=$(mktemp -d)
trap 'rm -rf "$work"' EXIT

cd "$work"
stet new user tool empty
cd user
stet add "$package" me/headermap
echo "  may use Random" >> package.stet
echo "must only panic explicitly" > src/main.stet
sed -n '/^# headermap$/,/^    }$/s/^    //p' "$package/README.md" >> src/main.stet
cat >> src/main.stet <<'END'

pub fn strip_cookies(edit map: HeaderMap) {
  claim map.size() <= (old map).size()

  map.remove("cookie")
}

pub fn add_host(edit map: HeaderMap, host: [u8]) {
  claim never panics

  map.append("Host", host)
}

pub fn read_trailers(edit map: HeaderMap, bytes: [u8]) {
  claim if fails { map.size() == (old map).size() }

  var reader = headermap.Reader.new(headermap.ReadOptions { max_bytes: 8192, max_fields: 100 })
  _ = reader.read(bytes, edit map)
}

pub fn write_mail(map: HeaderMap, edit out: List<u8>) {
  claim if fails { out == old out }

  map.write_folded_to(edit out, 78)
}
END

stet check --fix
stet prove --thorough

# A copy of the sample proxy has to prove its claims too.
sed 's|^import headermap|import me/headermap|' "$package/demo/main.stet" > src/main.stet
stet prove --thorough
