
3809860226 5704 20 2 2546
