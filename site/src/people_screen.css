/* The look cuts a long line short, which would hide who sent an invitation. */
.list small { white-space: normal; overflow-wrap: anywhere }
