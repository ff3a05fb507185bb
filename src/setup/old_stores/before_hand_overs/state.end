
3169277307 10581 21 2 4705
