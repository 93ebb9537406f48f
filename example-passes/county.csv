county,test_valid_months,notes
Example County,36,Every figure in this folder is made up. Use your county's own.
