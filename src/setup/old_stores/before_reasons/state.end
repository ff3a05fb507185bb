
633055293 11062 11 5 7457
