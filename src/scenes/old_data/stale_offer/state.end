
3674332942 6219 16 2 3213
