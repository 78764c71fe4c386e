"""What syntax.py has to find out about a student's file before it can translate it."""
