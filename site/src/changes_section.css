/* The look would cut a change's days short, to make room for its badge and buttons. */
small { white-space: normal; text-wrap: balance; }
