
2805371841 23598 42 2 4558
