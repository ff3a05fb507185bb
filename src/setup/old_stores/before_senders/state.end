
3254481092 15755 26 2 4988
