textarea { height: 9lh; field-sizing: fixed; overflow-wrap: anywhere; font-variant-numeric: tabular-nums; }
