# Sailing Handicap List

An HTTP service that drafts a sailing federation's yearly boat handicaps from club results, and publishes them with the evidence behind each change.
