# Shared kiln loading plan

An HTTP service on which potters plan one kiln load of stacked and nested planters together.
