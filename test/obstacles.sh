#!/bin/sh
# Whatever stands where a class's folder should be, or above it, is reported at once.
set -eu

seq -f 'Child %g,10' 40 > slow.txt
echo Ada,1 > quick.txt

mkdir here here/folder
touch here/file
mkfifo here/pipe
ln -s file here/link
ln -s loop here/loop
ln -s nowhere here/broken
ln -s folder here/shortcut
ls -R here > before

# A pack makes its folder first, so it shows what making this one would say.
check_refused() {
  "$PROGRAM" pack "$1" --to 1 2>&1 | sed "s/^noodle: /&can't save class-7.html: /" > expected

  code=0
  timeout 20 "$PROGRAM" class slow.txt "$1" --seed 7 > said 2>&1 || code=$?
  [ "$code" -eq 3 ] || { echo "$1: exit code $code" >&2; exit 1; }
  diff expected said
  ls -R here | diff before -
}

for obstacle in here/file here/pipe here/link here/loop here/folder/../file "$PWD/here/file" /dev/null
do
  for below in '' / /week /term/week /../week; do check_refused "$obstacle$below"; done
done

check_refused here/broken

# A folder, a link to one or a missing one is no obstacle.
for folder in here/folder here/shortcut here/shortcut/week here/term/week .; do
  "$PROGRAM" class quick.txt "$folder" --seed 7 > list
  rm "$folder/class-7.html"
done
