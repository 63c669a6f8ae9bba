#!/bin/sh
# A report that couldn't be written must not look like a verdict, so the exit code is 3.
if [ ! -c /dev/full ]; then
  echo "there's no /dev/full" > "$SKIP_FILE"
  exit 0
fi

echo '{"services": [{"name": "Post", "countries": ["GB"], "standard": {}}]}' > catalog.json
echo '{"destination": {"country": "GB"}, "parcel": {
  "box": {"name": "box", "sides": [1, 1, 1]}, "items": [{"name": "pin", "grams": 1}]}}' > shipment.json

for option in "" --cheapest; do
  "$PROGRAM" catalog.json shipment.json $option > /dev/full 2> errors
  [ $? -eq 3 ] && grep -q "the output is incomplete" errors || exit 1
done
