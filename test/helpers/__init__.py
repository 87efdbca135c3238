"""What the scripts in test/ and slow/ share.

They all know the program only by its options and by what it prints and saves. Keep it that way, so
that one mistake can't be in both the program and its check.
"""
