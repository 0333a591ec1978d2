#!/bin/sh
# No run removes a file that it was given, wherever that is and however it's named.
set -eu
example=$(cd "$(dirname "$0")/../example" && pwd)

for input in sheet.csv reads.fastq; do
  for place in run/in run/sorted.unfinished run/sorted.unfinished/in run/sorted.unfinished/a/in; do
    for way in path file_link folder_link descriptor stdin; do
      echo "$input at $place, by $way"
      cd "$(mktemp -d "$PWD/case.XXXXXX")"
      mkdir -p "$(dirname $place)"
      cp "$example/$input" $place
      ln -s $place file_link
      ln -s run folder_link

      case $input/$way in
        */path) name=$PWD/$place ;;
        */file_link) name=file_link ;;
        */folder_link) name=folder_link/${place#run/} ;;
        */descriptor) name=/dev/fd/3 ;;
        sheet.csv/stdin) name=/dev/stdin ;;
        reads.fastq/stdin) name=- ;;
      esac

      case $input in
        sheet.csv) set -- "$name" "$example/reads.fastq" ;;
        reads.fastq) set -- "$example/sheet.csv" "$name" ;;
      esac

      code=0
      "$PROGRAM" sort "$@" --out run < $place 3< $place > printed 2>&1 || code=$?
      cmp "$example/$input" $place
      if [ $place = run/in ]; then
        test $code = 0
      else
        test $code = 2
        grep -q "^barsort: $place is an input" printed
      fi

      cd ..
    done
  done
done
