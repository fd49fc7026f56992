// Finds the group names that nothing but their place among the ingredients gives away.
