# Newsletter attachment budget

An HTTP service that stores several sizes of each newsletter asset, and chooses which to attach or
link so that an issue fits its size limit.
