# Features Still for Sale

A full-screen terminal program that narrows a syndicate's comics and columns to those that a newspaper can buy without intruding on another paper's exclusive territory.
