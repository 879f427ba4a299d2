# The scripts that time the program source this file. It has no #! line, so it isn't run as a test.
#
# Each function takes a file and a command, runs the command into that file, and prints the seconds
# of CPU time that it took.

# In the program's own code, and then in the kernel
split_seconds() {
  (output=$1; shift; "$@" > "$output"; times) |
    awk -F '[ms]' 'NR == 2 { print 60 * $1 + $2, 60 * $3 + $4 }'
}

user_seconds() { split_seconds "$@" | awk '{ print $1 }'; }

total_seconds() { split_seconds "$@" | awk '{ print $1 + $2 }'; }
