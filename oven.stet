// Simulates a pizza oven with a stone floor, for a game that trains cooks.
