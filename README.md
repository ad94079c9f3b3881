# Choose Your Own Sales Target

An HTTP service where salespeople seal their own monthly targets, under a bonus formula that pays most for an honest forecast.
