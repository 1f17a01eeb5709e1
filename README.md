# starperiod

Finds likely periods in a variable star's unevenly spaced brightness measurements.
