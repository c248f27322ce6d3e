/* The button has the focus, so it stays in view, or a small screen would scroll down to it. */
footer { position: sticky; bottom: 0; background: white; box-shadow: 0 -0.5rem white, 0 1.5rem white }
