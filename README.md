# applegrade
Grades apples from their measurements, by the votes of hundreds of small decision trees.
